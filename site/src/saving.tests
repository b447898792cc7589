// What is saved in the browser, and what becomes of a save that is damaged.
import test_tabs { css, open_tab, wait }
import ./visits {
  Gesture, enter, first_sequence, groups, link_from, nested, open_with, open_with_cuts, perform,
  run_cuts, shown,
}

with test_tabs

test "one's own groups outlast a reload, and go in a link" {
  tab = open_with("A+ B+ B- A-")
  run_cuts(tab, [1, 3, 4])
  tab.reload()
  expect groups(tab) == "A+ B+ / B− / A−"
  link = link_from(tab)
  expect groups(open_tab(link, browser: "friend")) == "A+ B+ / B− / A−"
  altered = link.replace("cuts=1+3+4", "cuts=2+4")
  expect altered != link and groups(open_tab(altered, browser: "friend")) == "A+ B+ / B− A−"
}

test "after every change, another tab, a new one and a link all have the groups that are wired" {
  set_time_limit(2m)
  (proposed, mine) = ("A+ B+ / B− A−", "A+ B+ / B− / A−")
  cutting = Gesture.run_cuts([1, 3, 4])
  tab = open_with("A+ B+ B- A-")
  beside = open_tab("/")
  stages: List<(Gesture, Text)> = [
    (cutting, mine),
    (:choose("Cylinder B, Clamp", "Stamp"), mine),
    (:click("Add a cylinder"), "C− A+ B+ / B− A− C+"),
    (:click("Undo"), mine),
    (:click("Use the fewest groups"), proposed),
    (:click("Undo"), mine),
    (:click("Redo"), proposed),
    (cutting, mine),
    (:choose("Examples", "Clamp and drill"), proposed),
    (:click("Undo"), mine),
    (:click("Redo"), proposed),
    (cutting, mine),
  ]
  for (gesture, wired) in stages {
    perform(tab, [gesture])
    wait(100ms)
    expect groups(tab) == wired and groups(beside) == wired
    for opened in [open_tab("/"), open_tab(link_from(tab), browser: "friend")] {
      expect groups(opened) == wired
      opened.close()
    }
  }
}

test "typing that is taken back doesn't cost one's own groups" {
  tab = open_with("A+ B+ B- A-")
  run_cuts(tab, [1, 3, 4])
  tab.type("Sequence", "A+ A-")
  tab.press("escape")
  tab.reload()
  expect groups(tab) == "A+ B+ / B− / A−"
}

test "cuts that are set aside come back with their strokes, but not after a reload" {
  set_time_limit(2m)
  remove_d = [Gesture.choose("Cylinder D, Stamp", "Remove cylinder D")]
  tab = open_with_cuts(nested, [1, 4, 6])
  tab.click("Add a cylinder")
  perform(tab, remove_d)
  expect shown(tab) == "{nested} = A+ B+ C+ / C− B− / A− (own)"

  tab.click("Add a cylinder")
  tab.reload()
  perform(tab, remove_d)
  expect shown(tab) == "{nested} = A+ B+ C+ / C− B− A− (proposed)"
}

test "a damaged save gives the first example" {
  tab = open_with("A+ A-")
  tab.store(:local, "sequence", `{"strokes":"A+ A+","tools":[]}`)
  tab.reload()
  expect tab.value("Sequence") == first_sequence
}

test "a save whose cuts are missing, unreadable or clashing opens with the page's groups" {
  tab = open_tab("/")
  for (cuts, count) in [
    (`,"cuts":[1,3,4]`, 3),
    ("", 2),
    (`,"cuts":[2,4]`, 2),
    (`,"cuts":[1,3,4,9]`, 2),
    (`,"cuts":[1,3,4,-9223372036854775808]`, 2),
    (`,"cuts":[1,3,4,"x"]`, 2),
    (`,"cuts":"1 3 4"`, 2),
    (`,"cuts":null`, 2),
  ] {
    tab.store(:local, "sequence", `{"strokes":"A+ B+ B- A-","tools":["stamp"]` + cuts + `}`)
    tab.reload()
    expect groups(tab) == if count == 3 { "A+ B+ / B− / A−" } else { "A+ B+ / B− A−" }
    expect tab.texts(css(".name .tool")) == ["Stamp", "Clamp"]
  }
}

test "editing goes on when nothing can be saved" {
  tab = open_tab("/")
  tab.set_storage_full(true)
  enter(tab, "A+ A-")
  expect tab.count(css(".stroke")) == 2
  for target in ["Examples", "Peck drilling", "Undo"] { tab.click(target) }
  expect tab.value("Sequence") == "A+ A−"
}
