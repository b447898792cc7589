// What a tab does when another one saves, whether it has the saved work or is looking at a link.
import test_tabs { css, open_tab, wait }
import ./visits {
  Gesture, classic_link, enter, groups, open_example, open_with, perform, recent_in,
}

with test_tabs

test "two tabs show the same work, and Undo in one can't erase the other's" {
  one = open_with("A+ A-")
  other = open_with("A+ B+ A- B-")
  wait(1s)
  expect one.value("Sequence") == "A+ B+ A− B−" and one.is_disabled("Undo")
  expect not other.is_disabled("Undo")
}

test "looking at a link in another tab doesn't cost the work in this one" {
  mine = open_with("A- A+")
  other = open_tab("/?strokes=A%2BB%2BB-A-")
  expect other.value("Sequence") == "A+ B+ B− A−"
  wait(1s)
  other.close()
  expect mine.value("Sequence") == "A− A+" and not mine.is_disabled("Undo")
}

test "an edit in another tab leaves a link open, with its address and its exercise" {
  set_time_limit(2m)
  longer = "A+ B+ C+ C− B− A− D+ D−"
  mine = open_with("A+ B+ C+ C- B- A-")
  linked = open_tab(classic_link)
  for target in ["Try it yourself", "Cut before step 3"] { linked.click(target) }
  mine.click("Add a cylinder")
  wait(100ms)
  expect linked.value("Sequence") == "A+ B+ B− A−" and linked.address() == classic_link
  expect linked.count(css(".cut[aria-pressed=true]")) == 2

  (buttons, sequence, listed) =
    each((["Run my groups", "Reset"], "A+ B+ B− A−", longer), (["Close", "Undo"], longer, ""))
  for button in buttons { linked.click(button) }
  wait(100ms)
  for tab in [mine, linked] {
    expect tab.value("Sequence") == sequence and recent_in(tab).join("|") == listed
  }
}

test "whatever another tab does, a link's tab shows the same, and its Undo gives the newest work" {
  set_time_limit(3m)
  mine = open_tab("/")
  open_example(mine, each("Clamp and drill", "Stamp and eject"))
  linked = open_tab(classic_link)
  for target in ["Cascade", "Show step 3", "Build sheet"] { linked.click(target) }
  before = linked.texts(css("main, dialog"))
  for gesture in [
    Gesture.click("Add a cylinder"),
    :click("Undo"),
    :click("Redo"),
    :choose("Examples", "Clamp and drill"),
    :run_cuts([1, 3, 4]),
    :choose("Cylinder B, Drill", "Stamp"),
  ] {
    perform(mine, [gesture])
    wait(100ms)
    expect linked.address() == classic_link and linked.texts(css("main, dialog")) == before
  }

  (saved, listed) = (mine.stored(:local, "sequence"), recent_in(mine))
  for target in ["Close", "Undo"] { linked.click(target) }
  expect groups(linked) == "A+ B+ / B− / A−" and linked.is_disabled("Undo")
  expect linked.stored(:local, "sequence") == saved and recent_in(linked) == listed
}

test "a link's Undo is on just while the saved work differs from the link" {
  mine = open_tab("/")
  open_example(mine, "Clamp and drill")
  linked = open_tab(classic_link)
  expect linked.is_disabled("Undo")
  for (button, can_undo) in [("Add a cylinder", true), ("Undo", false)] {
    mine.click(button)
    wait(100ms)
    expect linked.is_enabled("Undo") == can_undo
  }

  expect linked.address() == classic_link and recent_in(linked).is_empty()
}

test "typing that began on a link before another tab's edit is undone to the newer work" {
  mine = open_with("A- A+")
  linked = open_tab(classic_link)
  linked.type("Sequence", "A+ B")
  mine.click("Add a cylinder")
  wait(100ms)
  expect linked.value("Sequence") == "A+ B"
  enter(linked, "A+ A- B+ B-")
  for _ in 0..2 { linked.click("Undo") }
  expect linked.value("Sequence") == "A− A+ B+ B−" and linked.is_disabled("Undo")
}

test "a link's tab that slept through an edit still finds the newest work" {
  _ = open_with("A- A+")
  linked = open_tab(classic_link)
  linked.hide()
  linked.store(:local, "sequence", `{"strokes":"A+ A-","cuts":[]}`, is_heard: false)
  linked.show()
  (target, sequence, listed) =
    each(("Undo", "A+ A−", ""), ("Add a cylinder", "A+ B+ B− A− C+ C−", "A+ A−"))
  linked.click(target)
  expect linked.value("Sequence") == sequence and recent_in(linked).join("|") == listed
}
