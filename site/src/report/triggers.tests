import test_tabs { BrowserTab, css }
import ../visits { open_with }

with test_tabs

fn rows(tab: BrowserTab) -> List<Text> {
  tab.texts(css("tbody td")).chunks(6).map(cells => cells.join(" | "))
}

test "the table lists each stroke's trigger, and the switch that jams it" {
  tab = open_with("A+ B+ (A- C+) C- B-")
  expect rows(tab) == [
    "1 | A+ | Feeder feeds a part | Start·b0 | a1 | ",
    "2 | B+ | Clamp grips the part | a1 | b1 | c0",
    "3 | A− | Feeder draws back | b1 | a0 | ",
    "3 | C+ | Drill goes in | b1 | c1 | ",
    "4 | C− | Drill backs out | a0·c1 | c0 | b1",
    "5 | B− | Clamp releases the part | c0 | b0 | ",
  ]
}

test "in a cascade, it gives each stroke's group and the switches that change line" {
  tab = open_with("A+ B+ B- A-")
  tab.click("Cascade")
  expect rows(tab) == [
    "1 | A+ | Feeder feeds a part | Start·a0 → line I | a1 | I",
    "2 | B+ | Clamp grips the part | a1 | b1 | I",
    "3 | B− | Clamp releases the part | b1 → line II | b0 | II",
    "4 | A− | Feeder draws back | b0 | a0 | II",
  ]
}
