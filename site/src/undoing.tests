// What Undo and Redo give back.
import test_tabs { open_tab }
import ./visits { enter, link_from, open_with, recent_in, run_own_groups, shown }

with test_tabs

const nested = "A+ B+ C+ C− B− A−"
const nested_as_cut = "A+ B+ C+ C− B− A− = A+ B+ C+ / C− B− / A− (own)"

test "giving up one's own cuts is a step, and so is running others, but not running the same" {
  set_time_limit(2m)
  tab = open_with(nested)
  run_own_groups(tab, [4, 6])
  tab.reload()
  tab.click("Cascade")
  tab.click("Use the fewest groups")
  expect tab.is_enabled("Undo")
  tab.click("Undo")
  expect shown(tab) == nested_as_cut and link_from(tab).ends_with("&cuts=1+4+6")

  for _ in 0..2 { run_own_groups(tab, [3, 4]) }
  expect shown(tab) == "{nested} = A+ B+ / C+ / C− B− A− (own)" and tab.is_disabled("Redo")
  tab.click("Undo")
  expect shown(tab) == nested_as_cut and shown(open_tab("/")) == nested_as_cut
  expect tab.is_disabled("Undo") and recent_in(tab).is_empty()
}

test "cutting another sequence doesn't cost the cuts of the one before" {
  set_time_limit(2m)
  tab = open_with(nested)
  run_own_groups(tab, [4, 6])
  enter(tab, "A+ B+ A- B-")
  run_own_groups(tab, [2, 3])
  tab.click("Undo")
  expect shown(tab) == "A+ B+ A− B− = A+ B+ / A− B− (proposed)"
  tab.click("Undo")
  expect shown(tab) == nested_as_cut
  for _ in 0..2 { tab.click("Redo") }
  expect shown(tab) == "A+ B+ A− B− = A+ / B+ / A− B− (own)"
}
