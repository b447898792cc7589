// What Undo and Redo give back.
import random
import test_tabs { BrowserTab, css, open_tab }
import ./visits { enter, link_from, open_example, open_twenty_groups, open_with, recent_in, run_cuts, shown }

with test_tabs

const nested = "A+ B+ C+ C− B− A−"
const nested_as_cut = "A+ B+ C+ C− B− A− = A+ B+ C+ / C− B− / A− (own)"

test "giving up one's own cuts is a step, and so is running others, but not running the same" {
  set_time_limit(2m)
  tab = open_with(nested)
  run_cuts(tab, [1, 4, 6])
  tab.reload()
  tab.click("Cascade")
  tab.click("Use the fewest groups")
  expect tab.is_enabled("Undo")
  tab.click("Undo")
  expect shown(tab) == nested_as_cut and link_from(tab).ends_with("&cuts=1+4+6")

  for _ in 0..2 { run_cuts(tab, [1, 3, 4]) }
  expect shown(tab) == "{nested} = A+ B+ / C+ / C− B− A− (own)" and tab.is_disabled("Redo")
  tab.click("Undo")
  expect shown(tab) == nested_as_cut and shown(open_tab("/")) == nested_as_cut
  expect tab.is_disabled("Undo") and recent_in(tab).is_empty()
}

test "cutting another sequence doesn't cost the cuts of the one before" {
  set_time_limit(2m)
  tab = open_with(nested)
  run_cuts(tab, [1, 4, 6])
  enter(tab, "A+ B+ A- B-")
  run_cuts(tab, [1, 2, 3])
  tab.click("Undo")
  expect shown(tab) == "A+ B+ A− B− = A+ B+ / A− B− (proposed)"
  tab.click("Undo")
  expect shown(tab) == nested_as_cut
  for _ in 0..2 { tab.click("Redo") }
  expect shown(tab) == "A+ B+ A− B− = A+ / B+ / A− B− (own)"
}

test "cutting drops refused typing as any edit does, so Escape can't take the cuts back with it" {
  tab = open_with(nested)
  enter(tab, "A+ B+ B- A- C+")
  run_cuts(tab, [1, 3, 4])
  tab.press_in("Sequence", "escape")
  expect shown(tab) == "A+ B+ B− A− = A+ B+ / B− / A− (own)"
}

test "undoing typing gives the cuts that another tab ran while it was half written" {
  tab = open_with(nested)
  tab.type("Sequence", "A+ B")
  run_cuts(open_tab("/"), [1, 4, 6])
  enter(tab, "A+ A- B+ B-")
  tab.click("Undo")
  expect shown(tab) == nested_as_cut and tab.is_disabled("Undo")
}

test "twenty groups are given up, and brought back from the field" {
  set_time_limit(2m)
  tab = open_twenty_groups()
  for target in ["Cascade", "Use the fewest groups"] { tab.click(target) }
  expect tab.count(css(".group")) == 15
  tab.press_in("Sequence", "ctrl+z")
  expect tab.count(css(".group")) == 20
}

// All that one has at some moment, on the page and in the save.
fn work_in(tab: BrowserTab) -> List<Text> {
  [shown(tab), tab.stored(:local, "sequence") else ""] + tab.texts(css(".name .tool"))
}

test "any typing that is unfinished or refused is all taken back by Ctrl+Z, and stops Ctrl+Shift+Z" {
  set_time_limit(3m)
  tab = open_with(nested)
  run_cuts(tab, [1, 4, 6])
  for target in ["Add a cylinder", "Undo"] { tab.click(target) }
  before = work_in(tab)
  for (text, key) in [
    ("", "end"),
    ("", "enter"),
    ("A+ B", "end"),
    ("A+ B", "tab"),
    ("A+ A-", "end"),
    ("A+ A- B+ B-", "end"),
    ("A+ A- B+", "enter"),
    ("A+ A- B+", "tab"),
    ("a+b+c+c-b-a-", "end"),
  ] {
    tab.type("Sequence", text)
    tab.press(key)
    typed = tab.texts(css(".stroke, #complaint"))
    tab.press_in("Sequence", "ctrl+shift+z")
    expect tab.value("Sequence") == text and tab.texts(css(".stroke, #complaint")) == typed
    tab.press("ctrl+z")
    expect tab.is_focused("Sequence") and tab.attribute("Sequence", "aria-invalid") != "true"
    expect work_in(tab) == before and tab.is_enabled("Redo")
  }
}

type Deed =
  | undo
  | redo
  | type_nested
  | type_crossed
  | cut_everywhere
  | cut_late
  | give_up_cuts
  | move
  | change_tool
  | open

// Undo and Redo are done by key with the focus on `focused`, or else by their buttons.
fn carry_out(tab: BrowserTab, deed: Deed, focused: Text?) {
  match deed {
    :undo if focused is some(target) => tab.press_in(target, "ctrl+z")
    :redo if focused is some(target) => tab.press_in(target, "ctrl+shift+z")
    :undo => if tab.is_enabled("Undo") { tab.click("Undo") }
    :redo => if tab.is_enabled("Redo") { tab.click("Redo") }
    :type_nested => enter(tab, "A+ B+ B- A-")
    :type_crossed => enter(tab, "A+ B+ A- B-")
    :cut_everywhere | :cut_late => {
      tab.click("Try it yourself")
      first = if deed == :cut_late { 3 } else { 2 }
      for step in first..=tab.count(css(".practice .step")) { tab.click("Cut before step {step}") }
      tab.click(if tab.is_enabled("Run my groups") { "Run my groups" } else { "Close" })
      tab.press("0")
    }
    :give_up_cuts => if tab.count(css(".cure .link")) == 1 { tab.click(css(".cure .link")) }
    :move => tab.press_in(css(".stroke", text: "B+"), "left")
    :change_tool => {
      tab.click(css(".row-label.cylinder-0 .name"))
      tab.click("Ejector")
    }
    :open => open_example(tab, "Clamp and drill")
  }
}

// The model knows nothing of what a deed does. If the work is any different after it, it's a step.
test "whatever changes the work is one step, and Undo and Redo give just what one had" {
  set_time_limit(4m)
  var rng = random.new(each(1, 2, 3, 4))
  var deeds: List<Deed> = Deed.all[..] + Deed.all + [:undo, :undo, :redo]
  rng.shuffle(edit deeds)
  ways: List<Text?> = [none, "Sequence", "Add a cylinder"]

  tab = open_with("A+ B+ B- A-")
  run_cuts(tab, [1, 3, 4])
  tab.reload()
  var had: List<List<Text>> = [work_in(tab)], at = 0
  for deed in deeds {
    carry_out(tab, deed, ways[rng.below(ways.size)])
    now = work_in(tab)
    match deed {
      :undo => at = max(at - 1, 0)
      :redo => at = min(at + 1, had.size - 1)
      else => if now != had[at] {
        at += 1
        had = had[..at] + [now]
      }
    }

    expect now == had[at]
    expect tab.is_enabled("Undo") == (at > 0) and tab.is_enabled("Redo") == (at + 1 < had.size)
  }

  for (deed, stops) in [(Deed.undo, had[..at].reversed()), (Deed.redo, had[1..])] {
    for stop in stops {
      carry_out(tab, deed, ways[rng.below(ways.size)])
      expect work_in(tab) == stop
    }
  }
}
