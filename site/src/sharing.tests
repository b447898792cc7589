import test_tabs { css, open_tab, wait }
import ./rules/tools { Tool }
import ./visits {
  classic_link, enter, groups, link_from, nested, open_example, open_with, recent_in, run_cuts,
}

with test_tabs

test "a copied link opens the same sequence and tools for someone else" {
  tab = open_tab("/")
  open_example(tab, "Stamp and eject")
  enter(tab, "A+ B- (A- B+)")
  friend = open_tab(link_from(tab), browser: "friend")
  expect friend.value("Sequence") == "A+ B− (A− B+)"
  expect friend.texts(css(".name .tool")) == ["Stamp", "Ejector"]
}

test "a broken link says so, and leaves the work alone" {
  tab = open_with("A- A+")
  tab.visit("/?strokes=A%2BB")
  expect tab.is_visible("The sequence in that link can’t be read.")
  expect tab.value("Sequence") == "A− A+"
}

// Every control that isn't an edit.
const looks: List<Text> = [
  "Run",
  "Reset",
  "Step",
  "Show step 2",
  "Divide into groups and run",
  "Direct",
  "Try it yourself",
  "Copy a link",
  "How it works",
  "Sequence",
  "A+ in step 1",
]

test "only an edit replaces the saved work, however the page is opened and used" {
  (address, shown) = each(
    ("/", "A+ A−"),
    ("/?strokes=A%2BB", "A+ A−"),
    ("/?strokes=A%2BB%2BB-A-&tools=stamp+drill", "A+ B+ B− A−"),
  )
  tab = open_with("A+ A-")
  saved = tab.stored(:local, "sequence")
  tab.visit(address)
  for look in looks {
    tab.click(look)
    tab.press("escape")
    expect tab.stored(:local, "sequence") == saved
  }

  tab.reload()
  expect tab.stored(:local, "sequence") == saved and tab.value("Sequence") == shown
  tab.click("Add a cylinder")
  edited = tab.value("Sequence")
  tab.reload()
  expect tab.value("Sequence") == edited and edited != shown
}

test "an unknown tool in a link doesn't shift the later ones" {
  tab = open_tab("/?strokes=A%2BB%2BC%2BC-B-A-&tools=clamp+saw+stamp")
  expect tab.texts(css(".name .tool")) == ["Clamp", "Drill", "Stamp"]
}

// There are more names than a machine has cylinders, and none stands for one that is unknown.
type ToolNames = List<Tool?> where it.size <= 7
type CylinderCount = Int where 1 <= it <= 5

test "a link's known tools stay with their cylinders, and the others get tools of their own" (
  named: ToolNames,
  count: CylinderCount,
) {
  strokes = ["A", "B", "C", "D", "E"][..count].map(rod => "{rod}%2B{rod}-").join("")
  names = named.map(tool => "{tool?.name else "saw"}").join("+")
  shown = open_tab("/?strokes={strokes}&tools={names}").texts(css(".name .tool"))
  expect shown.size == count
  for cylinder, label in shown {
    if named.get(cylinder) is some(some(tool)) {
      expect label == tool.label
    } else {
      expect shown.count(other => other == label) == 1
    }
  }
}

test "names beyond the last cylinder don't use up the spare tools" {
  tab = open_tab("/?strokes=A%2BB%2BA-B-&tools=saw+clamp+drill+feeder+stamp+ejector")
  expect tab.texts(css(".name .tool")) == ["Ejector", "Clamp"]
}

test "running one's own groups is an edit of a link's sequence, even if the link has those cuts" {
  tab = open_with("A- A+")
  tab.visit(classic_link + each("", "&cuts=1+3+4"))
  run_cuts(tab, [1, 3, 4])
  expect tab.address() == "/"
  tab.reload()
  expect groups(tab) == "A+ B+ / B− / A−"
}

test "typing over a link is an edit once it is a whole sequence, even if it is taken back" {
  tab = open_with(nested)
  tab.visit(classic_link)
  tab.type("Sequence", "A+ B")
  tab.press("ctrl+z")
  expect tab.value("Sequence") == "A+ B+ B− A−" and tab.address() == classic_link
  expect recent_in(tab).is_empty()

  tab.type("Sequence", "A+ A-")
  tab.press("ctrl+z")
  expect tab.value("Sequence") == "A+ B+ B− A−" and tab.address() == "/"
  expect recent_in(tab) == [nested] and open_tab("/").value("Sequence") == "A+ B+ B− A−"
}

test "a link's cuts give way to the page's if they can't be read, or would be turned down" {
  tab = open_with("A+ B+ B- A-")
  run_cuts(tab, [1, 3, 4])
  for cuts in [
    "",
    "2+4",
    "3",
    "1+3+4+x",
    "0+1+3+4",
    "1+3+4+5",
    "1+3+4+-2",
    "1+3+4+{"9".repeat(30)}",
  ] {
    tab.visit("{classic_link}&cuts={cuts}")
    expect groups(tab) == "A+ B+ / B− A−"
  }

  tab.click("Undo")
  expect groups(tab) == "A+ B+ / B− / A−"
}

const cuts_notice = "The cuts in that link couldn’t be used, so the page’s groups stand in."

test "a link says so as it opens if its cuts can't be used, and never changes the save" {
  set_time_limit(2m)
  tab = open_with("A- A+")
  saved = tab.stored(:local, "sequence")
  (proposed, as_cut) = ("A+ B+ / B− A−", "A+ B+ / B− / A−")
  for (cuts, has_notice, wired) in [
    ("&cuts=1+3+4.", true, proposed),
    ("&cuts=1,3,4", true, proposed),
    ("&cuts=1+3+9", true, proposed),
    ("&cuts=2+4", true, proposed),
    ("&cuts=1+3", false, proposed),
    ("&cuts=", false, proposed),
    ("", false, proposed),
    ("&cuts=1+3+4", false, as_cut),
  ] {
    tab.visit(classic_link + cuts)
    expect tab.is_visible(cuts_notice) == has_notice
    expect tab.texts(css("#verdict"))[0].ends_with("when wired directly")
    expect groups(tab) == wired and tab.stored(:local, "sequence") == saved
  }
}

test "a link's cuts may be in any order or repeated, and only its first list of them is read" {
  tab = open_tab(classic_link + each("&cuts=4+3+1+1", "&cuts=1+3+4&cuts=2"))
  expect not tab.is_visible(cuts_notice) and groups(tab) == "A+ B+ / B− / A−"
  expect link_from(tab).ends_with("&cuts=1+3+4")
}

test "the notice is still there when a link that was opened in the background is looked at" {
  tab = open_tab("{classic_link}&cuts=2+4")
  tab.hide()
  wait(5m)
  tab.show()
  expect tab.is_visible(cuts_notice)
}

test "whatever cuts a link has, they're used just as they are, or the page says that they weren't" {
  set_time_limit(3m)
  steps: List<Text> = ["1", "2", "3", "4"]
  every_set = List.filled_by(15, set => {
    [0, 1, 2, 3].filter(bit => ((set + 1) >> bit) & 1 == 1).map(bit => steps[bit]).join("+")
  })

  damaged = ["0+", "5", "-", ")", "%2B3", "%FF", "%", "%C2%A0"].flat_map(stray => {
    ["{stray}1+3+4", "1+3{stray}4", "1+3+4{stray}"]
  })

  tab = open_tab("/")
  for cuts in each(every_set, damaged) {
    tab.visit("{classic_link}&cuts={cuts}")
    has_notice = tab.is_visible(cuts_notice)
    expect link_from(tab).ends_with(if has_notice { "&tools=clamp+drill" } else { "&cuts={cuts}" })
  }
}
