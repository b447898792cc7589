import test_tabs { css, open_tab, wait }
import ./rules/tools { Tool }
import ./visits { Gesture, enter, groups, link_from, open_example, open_with, perform, recent_in, run_cuts }

with test_tabs

test "a copied link opens the same sequence and tools for someone else" {
  tab = open_tab("/")
  tab.click("Examples")
  tab.click("Stamp and eject")
  enter(tab, "A+ B- (A- B+)")
  tab.click("Copy a link")
  query = (tab.copied() else "").cut('?').1 else ""
  friend = open_tab("/?{query}", browser: "friend")
  expect friend.value("Sequence") == "A+ B− (A− B+)"
  expect friend.texts(css(".name .tool")) == ["Stamp", "Ejector"]
}

test "a broken link says so, and leaves the work alone" {
  tab = open_with("A- A+")
  tab.visit("/?strokes=A%2BB")
  expect tab.is_visible("The sequence in that link can’t be read.")
  expect tab.value("Sequence") == "A− A+"
}

test "looking at a link in another tab doesn't cost the work in this one" {
  mine = open_with("A- A+")
  other = open_tab("/?strokes=A%2BB%2BB-A-")
  expect other.value("Sequence") == "A+ B+ B− A−"
  wait(1s)
  other.close()
  expect mine.value("Sequence") == "A− A+" and not mine.is_disabled("Undo")
}

// Every control that isn't an edit.
const looks: List<Text> = [
  "Run",
  "Reset",
  "Step",
  "Show step 2",
  "Divide into groups and run",
  "Direct",
  "Try it yourself",
  "Copy a link",
  "How it works",
  "Sequence",
  "A+ in step 1",
]

test "only an edit replaces the saved work, however the page is opened and used" {
  (address, shown) = each(
    ("/", "A+ A−"),
    ("/?strokes=A%2BB", "A+ A−"),
    ("/?strokes=A%2BB%2BB-A-&tools=stamp+drill", "A+ B+ B− A−"),
  )
  tab = open_with("A+ A-")
  saved = tab.stored(:local, "sequence")
  tab.visit(address)
  for look in looks {
    tab.click(look)
    tab.press("escape")
    expect tab.stored(:local, "sequence") == saved
  }

  tab.reload()
  expect tab.stored(:local, "sequence") == saved and tab.value("Sequence") == shown
  tab.click("Add a cylinder")
  edited = tab.value("Sequence")
  tab.reload()
  expect tab.value("Sequence") == edited and edited != shown
}

test "an unknown tool in a link doesn't shift the later ones" {
  tab = open_tab("/?strokes=A%2BB%2BC%2BC-B-A-&tools=clamp+saw+stamp")
  expect tab.texts(css(".name .tool")) == ["Clamp", "Drill", "Stamp"]
}

// There are more names than a machine has cylinders, and none stands for one that is unknown.
type ToolNames = List<Tool?> where it.size <= 7
type CylinderCount = Int where 1 <= it <= 5

test "a link's known tools stay with their cylinders, and the others get tools of their own" (
  named: ToolNames,
  count: CylinderCount,
) {
  strokes = ["A", "B", "C", "D", "E"][..count].map(rod => "{rod}%2B{rod}-").join("")
  names = named.map(tool => "{tool?.name else "saw"}").join("+")
  shown = open_tab("/?strokes={strokes}&tools={names}").texts(css(".name .tool"))
  expect shown.size == count
  for cylinder, label in shown {
    if named.get(cylinder) is some(some(tool)) {
      expect label == tool.label
    } else {
      expect shown.count(other => other == label) == 1
    }
  }
}

test "names beyond the last cylinder don't use up the spare tools" {
  tab = open_tab("/?strokes=A%2BB%2BA-B-&tools=saw+clamp+drill+feeder+stamp+ejector")
  expect tab.texts(css(".name .tool")) == ["Ejector", "Clamp"]
}

const classic_link = "/?strokes=A%2BB%2BB-A-"

test "running one's own groups is an edit of a link's sequence, even if the link has those cuts" {
  tab = open_with("A- A+")
  tab.visit(classic_link + each("", "&cuts=1+3+4"))
  run_cuts(tab, [1, 3, 4])
  expect tab.address() == "/"
  tab.reload()
  expect groups(tab) == "A+ B+ / B− / A−"
}

test "a link's cuts give way to the page's if they can't be read, or would be turned down" {
  tab = open_with("A+ B+ B- A-")
  run_cuts(tab, [1, 3, 4])
  for cuts in [
    "",
    "2+4",
    "3",
    "1+3+4+x",
    "0+1+3+4",
    "1+3+4+5",
    "1+3+4+-2",
    "1+3+4+{"9".repeat(30)}",
  ] {
    tab.visit("{classic_link}&cuts={cuts}")
    expect groups(tab) == "A+ B+ / B− A−"
  }

  tab.click("Undo")
  expect groups(tab) == "A+ B+ / B− / A−"
}

const cuts_notice = "The cuts in that link couldn’t be used, so the page’s groups stand in."

test "a link says so as it opens if its cuts can't be used, and never changes the save" {
  set_time_limit(2m)
  tab = open_with("A- A+")
  saved = tab.stored(:local, "sequence")
  (proposed, as_cut) = ("A+ B+ / B− A−", "A+ B+ / B− / A−")
  for (cuts, has_notice, wired) in [
    ("&cuts=1+3+4.", true, proposed),
    ("&cuts=1,3,4", true, proposed),
    ("&cuts=1+3+9", true, proposed),
    ("&cuts=2+4", true, proposed),
    ("&cuts=1+3", false, proposed),
    ("&cuts=", false, proposed),
    ("", false, proposed),
    ("&cuts=1+3+4", false, as_cut),
  ] {
    tab.visit(classic_link + cuts)
    expect tab.is_visible(cuts_notice) == has_notice
    expect tab.texts(css("#verdict"))[0].ends_with("when wired directly")
    expect groups(tab) == wired and tab.stored(:local, "sequence") == saved
  }
}

test "the notice is still there when a link that was opened in the background is looked at" {
  tab = open_tab("{classic_link}&cuts=2+4")
  tab.hide()
  wait(5m)
  tab.show()
  expect tab.is_visible(cuts_notice)
}

test "whatever cuts a link has, they're used just as they are, or the page says that they weren't" {
  set_time_limit(3m)
  steps: List<Text> = ["1", "2", "3", "4"]
  every_set = List.filled_by(15, set => {
    [0, 1, 2, 3].filter(bit => ((set + 1) >> bit) & 1 == 1).map(bit => steps[bit]).join("+")
  })

  damaged = ["0+", "5", "-", ")", "%2B3", "%FF", "%", "%C2%A0"].flat_map(stray => {
    ["{stray}1+3+4", "1+3{stray}4", "1+3+4{stray}"]
  })

  tab = open_tab("/")
  for cuts in each(every_set, damaged) {
    tab.visit("{classic_link}&cuts={cuts}")
    has_notice = tab.is_visible(cuts_notice)
    expect link_from(tab).ends_with(if has_notice { "&tools=clamp+drill" } else { "&cuts={cuts}" })
  }
}

test "an edit in another tab leaves a link open, with its address and its exercise" {
  set_time_limit(2m)
  longer = "A+ B+ C+ C− B− A− D+ D−"
  mine = open_with("A+ B+ C+ C- B- A-")
  linked = open_tab(classic_link)
  for target in ["Try it yourself", "Cut before step 3"] { linked.click(target) }
  mine.click("Add a cylinder")
  wait(100ms)
  expect linked.value("Sequence") == "A+ B+ B− A−" and linked.address() == classic_link
  expect linked.count(css(".cut[aria-pressed=true]")) == 2

  (buttons, sequence, listed) =
    each((["Run my groups", "Reset"], "A+ B+ B− A−", longer), (["Close", "Undo"], longer, ""))
  for button in buttons { linked.click(button) }
  wait(100ms)
  for tab in [mine, linked] {
    expect tab.value("Sequence") == sequence and recent_in(tab).join("|") == listed
  }
}

test "whatever another tab does, a link's tab shows the same, and its Undo gives the newest work" {
  set_time_limit(3m)
  mine = open_tab("/")
  open_example(mine, each("Clamp and drill", "Stamp and eject"))
  linked = open_tab(classic_link)
  for target in ["Cascade", "Show step 3", "Build sheet"] { linked.click(target) }
  before = linked.texts(css("main, dialog"))
  for gesture in [
    Gesture.click("Add a cylinder"),
    :click("Undo"),
    :click("Redo"),
    :choose("Examples", "Clamp and drill"),
    :run_cuts([1, 3, 4]),
    :choose("Cylinder B, Drill", "Stamp"),
  ] {
    perform(mine, [gesture])
    wait(100ms)
    expect linked.address() == classic_link and linked.texts(css("main, dialog")) == before
  }

  (saved, listed) = (mine.stored(:local, "sequence"), recent_in(mine))
  for target in ["Close", "Undo"] { linked.click(target) }
  expect groups(linked) == "A+ B+ / B− / A−" and linked.is_disabled("Undo")
  expect linked.stored(:local, "sequence") == saved and recent_in(linked) == listed
}

test "typing that began on a link before another tab's edit is undone to the newer work" {
  mine = open_with("A- A+")
  linked = open_tab(classic_link)
  linked.type("Sequence", "A+ B")
  mine.click("Add a cylinder")
  wait(100ms)
  expect linked.value("Sequence") == "A+ B"
  enter(linked, "A+ A- B+ B-")
  for _ in 0..2 { linked.click("Undo") }
  expect linked.value("Sequence") == "A− A+ B+ B−" and linked.is_disabled("Undo")
}

test "a link's tab that slept through an edit still finds the newest work" {
  _ = open_with("A- A+")
  linked = open_tab(classic_link)
  linked.hide()
  linked.store(:local, "sequence", `{"strokes":"A+ A-","cuts":[]}`, is_heard: false)
  linked.show()
  (target, sequence, listed) =
    each(("Undo", "A+ A−", ""), ("Add a cylinder", "A+ B+ B− A− C+ C−", "A+ A−"))
  linked.click(target)
  expect linked.value("Sequence") == sequence and recent_in(linked).join("|") == listed
}
