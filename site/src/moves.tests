// What the page does with one's own cuts when a stroke is moved.
import test_tabs { css, open_tab }
import ./visits {
  carry, enter, groups, link_from, nested, open_twenty_groups, open_with, open_with_cuts, run_cuts,
  shown, x_of,
}

with test_tabs

test "a nudge keeps the cuts, in the diagram, the bench, the sheet, the save and a link" {
  set_time_limit(2m)
  tab = open_with_cuts(nested, [1, 4, 6])
  beside = open_tab("/")
  tab.press_in("B+ in step 2", "left")
  kept = "(A+ B+) C+ C− B− A− = A+ B+ C+ / C− B− / A− (own)"
  expect shown(tab) == kept
  expect tab.texts(css(".band")) == ["Group I", "Group II", "Group III"]
  expect tab.has_text(css(".machine"), "R2") and not tab.has_text(css(".machine"), "R3")
  link = link_from(tab)
  expect link.ends_with("&cuts=1+3+5") and shown(open_tab(link, browser: "friend")) == kept

  tab.click("Build sheet")
  expect tab.texts(css(".build-sheet .groups li"))
    == ["Group I: A+ B+ C+", "Group II: C− B−", "Group III: A−"]
  expect tab.texts(css(".parts td")).has("R1, R2") and tab.texts(css(".hoses h3")) == ["31 hoses"]

  tab.reload()
  expect shown(tab) == kept and shown(beside) == kept and shown(open_tab("/")) == kept
}

test "a stroke that is dropped on a cut joins the side that it came from, whatever way it went" {
  set_time_limit(2m)
  tab = open_with_cuts(nested, [1, 3, 4])
  carry(tab, "A+ in step 1", [4.5, 3.0])
  tab.pointer_up()
  expect shown(tab) == "B+ C+ A+ C− B− A− = B+ / C+ A+ / C− B− A− (own)"
  tab.click("Undo")
  carry(tab, "A− in step 6", [1.5, 3.0])
  tab.pointer_up()
  expect shown(tab) == "A+ B+ C+ A− C− B− = A+ B+ / C+ / A− C− B− (own)"
}

test "a drag that is cancelled, or dropped where it began, changes nothing" {
  set_time_limit(2m)
  tab = open_with_cuts(nested, [1, 3, 4])
  tab.reload()
  saved = tab.stored(:local, "sequence")
  for stroke in ["A+ in step 1", "A− in step 6"] {
    carry(tab, stroke, [3.0])
    expect tab.count(css(".target")) == 1
    tab.press("escape")
    tab.pointer_up()

    tab.finger_down(stroke, 20.0, 14.0)
    tab.finger_move(css("#plot"), x_of(tab, 3.0), 100.0)
    expect tab.count(css(".target")) == 1
    tab.cancel_touch()
  }

  carry(tab, "C+ in step 3", [0.5, 2.0])
  tab.pointer_up()
  expect shown(tab) == "{nested} = A+ B+ / C+ / C− B− A− (own)"
  expect tab.stored(:local, "sequence") == saved and tab.is_disabled("Undo")
}

test "a link's cuts are kept with Direct on, numbered afresh, and saved" {
  tab = open_tab("/?strokes=A%2BB%2BC%2BA-B-C-&cuts=2+4+6")
  expect groups(tab) == "C− A+ / B+ C+ / A− B−"
  tab.click("Direct")
  tab.press_in("A+ in step 1", "right")
  kept = "(A+ B+) C+ A− B− C− = A+ B+ C+ / A− B− / C− (own)"
  expect shown(tab) == kept and shown(open_tab("/")) == kept and tab.address() == "/"
}

test "cuts that matched the proposal are kept too, and without any the page proposes afresh" {
  set_time_limit(2m)
  (is_cut, expected) =
    each((true, "A+ B+ / C+ B− / C− A− (own)"), (false, "A+ B+ C+ / B− C− A− (proposed)"))
  tab = open_with("A+ B+ B- C+ C- A-")
  if is_cut { run_cuts(tab, [1, 3, 5]) }
  if each(false, true) { tab.reload() }
  expect shown(tab) == "A+ B+ B− C+ C− A− = A+ B+ / B− C+ / C− A− (proposed)"
  tab.press_in("C+ in step 4", "left")
  tab.press("left")
  expect shown(tab) == "A+ B+ C+ B− C− A− = {expected}"
}

test "typing the same change gives the proposal, and so does a move after it" {
  set_time_limit(2m)
  tab = open_with_cuts(nested, [1, 4, 6])
  enter(tab, "(A+ B+) C+ C- B- A-")
  expect shown(tab) == "(A+ B+) C+ C− B− A− = A+ B+ C+ / C− B− A− (proposed)"
  tab.press_in("B+ in step 1", "right")
  expect shown(tab) == "{nested} = A+ B+ C+ / C− B− A− (proposed)"
  tab.click("Undo")
  tab.click("Undo")
  expect shown(tab) == "{nested} = A+ B+ C+ / C− B− / A− (own)"
}

test "cuts that typing set aside still come back with their strokes, after a move in between" {
  set_time_limit(2m)
  tab = open_with_cuts(nested, [1, 4, 6])
  enter(tab, "A+ B+ A- B-")
  tab.press_in("B+ in step 2", "left")
  enter(tab, nested)
  expect shown(tab) == "{nested} = A+ B+ C+ / C− B− / A− (own)"
}

test "a group that is left empty goes, the page says so in either wiring, and Undo brings it back" {
  set_time_limit(2m)
  tab = open_with_cuts(nested, [1, 2, 3, 4])
  tab.click(each("Cascade", "Direct"))
  tab.press_in("B+ in step 2", "left")
  expect tab.is_visible("A group has gone, since B+ was its only stroke.")
  expect shown(tab) == "(A+ B+) C+ C− B− A− = A+ B+ / C+ / C− B− A− (own)"
  tab.click("Undo")
  expect shown(tab) == "{nested} = A+ / B+ / C+ / C− B− A− (own)"
}

test "the notice outlasts the next press of a key that is held down" {
  tab = open_with_cuts(nested, [1, 2, 3, 4])
  tab.press_in("B+ in step 2", "left")
  tab.press("left")
  expect shown(tab) == "B+ A+ C+ C− B− A− = B+ A+ / C+ / C− B− A− (own)"
  expect tab.is_visible("A group has gone, since B+ was its only stroke.")
}

test "a stroke that lands in its opposite's group costs no cut, and the page says what it added" {
  set_time_limit(2m)
  tab = open_with_cuts(nested, [1, 4, 6])
  tab.press_in("B+ in step 2", "right")
  tab.press("right")
  expect shown(tab) == "A+ C+ B+ C− B− A− = A+ C+ B+ / C− B− / A− (own)"
  expect not tab.has_text(css("body"), "was added") and not tab.has_text(css("body"), "has gone")
  tab.press_in("B+ in step 3", "right")
  expect tab.is_visible("B+ and B− can’t share a group, so a cut was added before step 4.")
  mended = "A+ C+ (B+ C−) B− A− = A+ C+ / B+ C− / B− / A− (own)"
  expect shown(tab) == mended and shown(open_tab("/")) == mended
  tab.click("Undo")
  expect shown(tab) == "A+ C+ B+ C− B− A− = A+ C+ B+ / C− B− / A− (own)"
}

test "a move that empties one group and needs a cut in another says both" {
  tab = open_with_cuts("A+ B+ A- B-", [1, 2, 3])
  tab.press_in("B+ in step 2", "right")
  expect shown(tab) == "A+ (A− B+) B− = A+ / A− B+ / B− (own)"
  expect tab.is_visible(
    "A group has gone, since B+ was its only stroke. "
      + "B+ and B− can’t share a group, so a cut was added before step 3."
  )
}

test "a stroke is moved among twenty groups" {
  set_time_limit(2m)
  tab = open_twenty_groups()
  tab.click("Cascade")
  tab.press_in("A− in step 4", "right")
  expect tab.is_visible("A group has gone, since A− was its only stroke.")
  expect groups(tab).starts_with("A+ / A− / A+ / A− B+ / B− / ") and tab.count(css(".band")) == 19
}
