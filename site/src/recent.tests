import test_tabs { css, open_tab, wait }
import ./visits {
  Gesture, enter, groups, nested, open_example, open_with, perform, pick, recent_in, run_cuts,
}

with test_tabs

test "one's own sequence is kept in Recent when examples replace it" {
  tab = open_with(nested)
  open_example(tab, "Peck drilling")
  open_example(tab, "Clamp and drill")
  tab.reload()
  expect recent_in(tab) == [nested]
  tab.click("Cascade")
  pick(tab, 1)
  expect tab.value("Sequence") == nested
  expect tab.texts(css(".name .tool")) == ["Feeder", "Clamp", "Drill"]
  expect tab.texts(css("#verdict"))[0].ends_with("when wired directly")
  tab.click("Undo")
  expect tab.value("Sequence") == "A+ B+ B− A−"
}

const link = "/?strokes=A%2BA-B%2BB-"

test "however the saved work is replaced, it comes back from Recent with its tools and cuts" {
  set_time_limit(3m)
  (address, gestures): (Text, List<Gesture>) = each(
    ("/", [:choose("Examples", "Peck drilling")]),
    ("/", [:choose("Examples", "Clamp and drill")]),
    ("/", [:pick(1)]),
    (link, [:click("Add a cylinder")]),
    (link, [:choose("Cylinder A, Clamp", "Ejector")]),
    (link, [:run_cuts([1, 2, 4])]),
    (link + "&cuts=1+2+4", [:click("Cascade"), :click("Use the fewest groups")]),
    (link, [:click("Undo"), :click("Redo")]),
    (link, [:choose("Examples", "Peck drilling"), :click("Undo")]),
    (link, [:pick(1)]),
  )
  tab = open_with("A- A+")
  open_example(tab, "Clamp and drill")
  run_cuts(tab, [1, 3, 4])
  other = open_tab(address)
  perform(other, gestures)
  other.close()
  tab.reload()
  expect recent_in(tab) == ["A+ B+ B− A−", "A− A+"]
  pick(tab, 1)
  expect groups(tab) == "A+ B+ / B− / A−" and tab.texts(css(".name .tool")) == ["Clamp", "Drill"]
}

test "a link adds to Recent only once it is edited, and then in every tab" {
  tab = open_with(nested)
  other = open_tab(link)
  wait(100ms)
  expect recent_in(tab).is_empty() and recent_in(other).is_empty()
  other.click("Add a cylinder")
  other.click("Add a cylinder")
  other.close()
  wait(100ms)
  expect recent_in(tab) == [nested]
  tab.reload()
  expect recent_in(tab) == [nested]
}

const typed: List<Text> = [
  "A+ A−", "A− A+", "A+ B− A− B+", "A− B+ A+ B−", "A− B− A+ B+", "B+ A+ B− A−", "B− A+ B+ A−",
  "B+ A− B− A+", "B− A− B+ A+", "(A+ B+) (A− B−)", nested,
]

test "Recent keeps the last ten, newest first, and a repeat moves to the top" {
  set_time_limit(2m)
  tab = open_tab("/")
  for text in typed {
    enter(tab, text)
    open_example(tab, "Peck drilling")
  }

  expect recent_in(tab) == typed[1..].reversed()
  pick(tab, 10)
  open_example(tab, "Peck drilling")
  expect recent_in(tab) == [typed[1]] + typed[2..].reversed()
}

test "picking the oldest of ten entries keeps it, below the work that it replaces" {
  set_time_limit(2m)
  tab = open_tab("/")
  for text in typed[..10] {
    enter(tab, text)
    open_example(tab, "Peck drilling")
  }

  enter(tab, nested)
  pick(tab, 10)
  listed: List<Text> = [nested, "A+ A−"] + typed[2..10].reversed()
  expect tab.value("Sequence") == "A+ A−" and recent_in(tab) == listed
  tab.click("Add a cylinder")
  tab.reload()
  expect recent_in(tab) == listed
}

test "ordinary edits add nothing to Recent, and nor does going back from a link" {
  tab = open_with("A+ B+ B- A-")
  run_cuts(tab, [1, 3, 4])
  for target in ["Add a cylinder", "Undo", "Redo"] { tab.click(target) }
  tab.visit(link)
  tab.click("Undo")
  enter(tab, nested)
  expect recent_in(tab).is_empty()
}

test "entries with the same strokes are told apart by their tools and cuts" {
  tab = open_with("A+ B+ B- A-")
  open_example(tab, "Clamp and drill")
  run_cuts(tab, [1, 4, 3])
  open_example(tab, "Clamp and drill")
  expect recent_in(tab, with_details: true)
    == ["A+ B+ B− A− Clamp, Drill · cut before steps 1, 3, 4", "A+ B+ B− A− Feeder, Clamp"]
}

test "work that there was no room for in Recent goes there before it is saved over" {
  tab = open_with(nested)
  tab.set_storage_full(true)
  open_example(tab, "Peck drilling")
  tab.set_storage_full(false)
  tab.click("Add a cylinder")
  tab.reload()
  expect tab.value("Sequence") == "A+ B+ B− B+ B− A− C+ C−" and recent_in(tab) == [nested]
}

test "two tabs that each edit a link lose neither one's work" {
  _ = open_with(nested)
  one = open_tab(link)
  enter(one, "A- A+")
  other = open_tab(link)
  enter(other, "A+ A-")
  open_example(one, "Peck drilling")
  wait(100ms)
  for tab in [one, other] { expect recent_in(tab) == ["A+ A−", "A− A+", nested] }
}

test "typing over a link keeps the saved work, even if it spells that on the way" {
  tab = open_with("A+ A-")
  tab.visit(link + "&tools=feeder")
  enter(tab, "A+ A- B- B+")
  expect recent_in(tab) == ["A+ A−"]
}

test "any edit of a link puts the saved work in Recent, even one that arrives at that very work" {
  set_time_limit(2m)
  gestures: List<Gesture> = each(
    [:click("Add a cylinder")],
    [:choose("Cylinder A, Clamp", "Ejector")],
    [:click("Cascade"), :click("Use the fewest groups")],
    [:run_cuts([1, 2, 3, 4])],
    [:press("B+ in step 3", "left")],
  )
  tab = open_tab("/")
  for times in 0..2 {
    tab.visit(link + "&cuts=1+2+4")
    perform(tab, gestures)
    expect recent_in(tab) == List.filled(times, tab.value("Sequence"))
  }
}
