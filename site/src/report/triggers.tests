import test_tabs
import ../visits { open_with, rows }

with test_tabs

test "the table lists each stroke's trigger, and the switch that jams it" {
  tab = open_with("A+ B+ (A- C+) C- B-")
  expect rows(tab, ".triggers", 6) == [
    "1 | A+ | Start·b0 |  | a1 | Feeder feeds a part",
    "2 | B+ | a1 | c0 | b1 | Clamp grips the part",
    "3 | A− | b1 |  | a0 | Feeder draws back",
    "3 | C+ | b1 |  | c1 | Drill goes in",
    "4 | C− | a0·c1 | b1 | c0 | Drill backs out",
    "5 | B− | c0 |  | b0 | Clamp releases the part",
  ]
}

test "in a cascade, it gives each stroke's group and the switches that change line" {
  tab = open_with("A+ B+ B- A-")
  tab.click("Cascade")
  expect rows(tab, ".triggers", 6) == [
    "1 | A+ | Start·a0 → line I | I | a1 | Feeder feeds a part",
    "2 | B+ | a1 | I | b1 | Clamp grips the part",
    "3 | B− | b1 → line II | II | b0 | Clamp releases the part",
    "4 | A− | b0 | II | a0 | Feeder draws back",
  ]
}

test "in a shared step, only the stroke that is opposed has a switch that jams it" {
  tab = open_with("A+ B+ (A- B-)")
  expect rows(tab, ".triggers", 6)[2..] == [
    "3 | A− | b1 |  | a0 | Feeder draws back",
    "3 | B− | b1 | a1 | b0 | Clamp releases the part",
  ]
}
