// What Undo and Redo give back. What another tab does to them is in tabs.tests.
import random
import test_tabs { BrowserTab, css, open_tab, wait }
import ./visits {
  Gesture, enter, first_sequence, link_from, nested, open_example, open_twenty_groups, open_with,
  open_with_cuts, perform, recent_in, run_cuts, shown,
}

with test_tabs

const nested_as_cut = "A+ B+ C+ C− B− A− = A+ B+ C+ / C− B− / A− (own)"

// Edits and links.

test "edits are undone and redone, and one that changes nothing isn't a step" {
  tab = open_tab("/")
  enter(tab, "a+b+c+a-c-b-")
  tab.press_in("A+ in step 1", "left")
  expect tab.is_disabled("Undo") and tab.is_disabled("Redo")
  enter(tab, "A+ A-")
  tab.click("Add a cylinder")
  tab.click("Undo")
  expect tab.value("Sequence") == "A+ A−"
  tab.click("Undo")
  expect tab.value("Sequence") == first_sequence
  tab.click("Redo")
  tab.reload()
  expect tab.value("Sequence") == "A+ A−"
}

test "keys undo and redo a move" {
  tab = open_with("A+ B+ B- A-")
  tab.press_in("A+ in step 1", "right")
  tab.press("ctrl+z")
  expect tab.value("Sequence") == "A+ B+ B− A−"
  tab.press("ctrl+shift+z")
  expect tab.value("Sequence") == "(A+ B+) B− A−"
}

test "Undo brings back the work that a link replaced, and a reload keeps it" {
  tab = open_with("A- A+")
  tab.visit("/?strokes=A%2BB%2BB-A-")
  expect tab.value("Sequence") == "A+ B+ B− A−"
  tab.click("Undo")
  tab.reload()
  expect tab.value("Sequence") == "A− A+"
}

// One's own cuts.

test "giving up one's own cuts is a step, and so is running others, but not running the same" {
  set_time_limit(2m)
  tab = open_with_cuts(nested, [1, 4, 6])
  tab.reload()
  tab.click("Cascade")
  tab.click("Use the fewest groups")
  expect tab.is_enabled("Undo")
  tab.click("Undo")
  expect shown(tab) == nested_as_cut and link_from(tab).ends_with("&cuts=1+4+6")

  for _ in 0..2 { run_cuts(tab, [1, 3, 4]) }
  expect shown(tab) == "{nested} = A+ B+ / C+ / C− B− A− (own)" and tab.is_disabled("Redo")
  tab.click("Undo")
  expect shown(tab) == nested_as_cut and shown(open_tab("/")) == nested_as_cut
  expect tab.is_disabled("Undo") and recent_in(tab).is_empty()
}

test "running the proposal's cuts is a step, and running one's own in another order isn't" {
  set_time_limit(2m)
  proposed = "A+ B+ B− A− = A+ B+ / B− A− (proposed)"
  tab = open_with("A+ B+ B- A-")
  tab.reload()
  run_cuts(tab, [1, 3])
  expect shown(tab) == proposed and tab.is_enabled("Undo") and link_from(tab).ends_with("&cuts=1+3")
  tab.click("Undo")
  expect not link_from(tab).contains("cuts")

  run_cuts(tab, [1, 3, 4])
  run_cuts(tab, [1, 4, 3])
  tab.click("Undo")
  expect shown(tab) == proposed and tab.is_disabled("Undo")
}

test "cutting another sequence doesn't cost the cuts of the one before" {
  set_time_limit(2m)
  tab = open_with_cuts(nested, [1, 4, 6])
  enter(tab, "A+ B+ A- B-")
  run_cuts(tab, [1, 2, 3])
  tab.click("Undo")
  expect shown(tab) == "A+ B+ A− B− = A+ B+ / A− B− (proposed)"
  tab.click("Undo")
  expect shown(tab) == nested_as_cut
  for _ in 0..2 { tab.click("Redo") }
  expect shown(tab) == "A+ B+ A− B− = A+ / B+ / A− B− (own)"
}

test "cutting drops refused typing as any edit does, so Escape can't take the cuts back with it" {
  tab = open_with(nested)
  enter(tab, "A+ B+ B- A- C+")
  run_cuts(tab, [1, 3, 4])
  tab.press_in("Sequence", "escape")
  expect shown(tab) == "A+ B+ B− A− = A+ B+ / B− / A− (own)"
}

test "undoing typing gives the cuts that another tab ran while it was half written" {
  tab = open_with(nested)
  tab.type("Sequence", "A+ B")
  run_cuts(open_tab("/"), [1, 4, 6])
  enter(tab, "A+ A- B+ B-")
  tab.click("Undo")
  expect shown(tab) == nested_as_cut and tab.is_disabled("Undo")
}

test "twenty groups are given up, and brought back from the field" {
  set_time_limit(2m)
  tab = open_twenty_groups()
  for target in ["Cascade", "Use the fewest groups"] { tab.click(target) }
  expect tab.count(css(".group")) == 15
  tab.press_in("Sequence", "ctrl+z")
  expect tab.count(css(".group")) == 20
}

// Moves that take cuts along.

test "moving a stroke back needn't bring its group back, but Undo does" {
  set_time_limit(2m)
  tab = open_with_cuts(nested, [1, 2, 4])
  tab.press_in("B+ in step 2", "left")
  expect shown(tab) == "(A+ B+) C+ C− B− A− = A+ B+ / C+ / C− B− A− (own)"
  tab.press_in("B+ in step 1", "right")
  expect shown(tab) == "{nested} = A+ B+ / C+ / C− B− A− (own)"
  tab.click("Undo")
  tab.click("Undo")
  expect shown(tab) == "{nested} = A+ / B+ C+ / C− B− A− (own)"
}

test "a move, and giving up the cuts that it kept, are a step each" {
  set_time_limit(2m)
  tab = open_with_cuts(nested, [1, 4, 6])
  tab.press_in("B+ in step 2", "left")
  tab.click("Use the fewest groups")
  tab.click("Undo")
  expect shown(tab) == "(A+ B+) C+ C− B− A− = A+ B+ C+ / C− B− / A− (own)"
  tab.click("Undo")
  expect shown(tab) == "{nested} = A+ B+ C+ / C− B− / A− (own)"
  expect shown(open_tab("/")) == shown(tab)
  for _ in 0..2 { tab.click("Redo") }
  expect shown(tab) == "(A+ B+) C+ C− B− A− = A+ B+ C+ / C− B− A− (proposed)"
}

test "a move is still undone with its cuts after typing is taken back, though another tab cut too" {
  set_time_limit(2m)
  tab = open_with_cuts(nested, [1, 4, 6])
  tab.press_in("B+ in step 2", "left")
  tab.type("Sequence", "A+ A-")
  tab.store(:local, "sequence", `{"strokes":"A+ A−","tools":["feeder"],"cuts":[1,2]}`)
  wait(100ms)
  tab.press("escape")
  tab.click("Undo")
  expect shown(tab) == "{nested} = A+ B+ C+ / C− B− / A− (own)"
}

test "cuts that were made after a move go with Undo, and come back with Redo" {
  set_time_limit(2m)
  tab = open_with(nested)
  tab.press_in("B+ in step 2", "left")
  tab.press("right")
  run_cuts(tab, [1, 4, 6])
  for _ in 0..3 { tab.click("Undo") }
  expect shown(tab) == "{nested} = A+ B+ C+ / C− B− A− (proposed)"
  for _ in 0..3 { tab.click("Redo") }
  expect shown(tab) == "{nested} = A+ B+ C+ / C− B− / A− (own)"
}

test "a long walk among other edits is undone and redone exactly, and another tab follows it" {
  set_time_limit(4m)
  tab = open_with_cuts(nested, [1, 2, 3, 4, 6])
  beside = open_tab("/")
  var seen: List<Text> = [shown(tab)]
  for gesture in [
    Gesture.press("A+ in step 1", "right"),
    :press("A− in step 5", "left"),
    :press("Add a cylinder", "enter"),
    :press("D+ in step 5", "left"),
    :choose("Examples", "Clamp and drill"),
    :press("B+ in step 2", "left"),
  ] {
    perform(tab, [gesture])
    seen.push(shown(tab))
  }

  expect seen[2] == "(A+ B+) C+ C− (A− B−) = A+ B+ / C+ / C− A− B− (own)"
  for (button, stops) in [("Undo", seen.reversed()), ("Redo", seen)] {
    for stop in stops[1..] {
      tab.click(button)
      wait(100ms)
      expect shown(tab) == stop and shown(beside) == stop
    }
  }
}

// The sequence field.

test "the diagram follows the typing, keeps its tools, and is undone in one step" {
  tab = open_tab("/")
  tab.type("Sequence", "A+ A-")
  expect tab.texts(css(".name .tool")) == ["Feeder"]
  tab.type("Sequence", "A+ A- B+ B- C+ C-")
  expect tab.texts(css(".name .tool")) == ["Feeder", "Clamp", "Drill"]
  tab.click("Undo")
  expect tab.value("Sequence") == "A+ B+ C+ A− C− B−" and tab.is_disabled("Undo")
}

test "typing that is taken back doesn't cost the work that Redo was keeping" {
  tab = open_with("A+ B+ B- A-")
  tab.click("Undo")
  tab.type("Sequence", "A+ A-")
  tab.press("escape")
  tab.click("Redo")
  expect tab.value("Sequence") == "A+ B+ B− A−"
}

fn press_each(tab: BrowserTab, text: Str) {
  for char in text.chars {
    tab.press(if char == ' ' { "space" } else { "{char}" })
  }
}

test "Ctrl+Z after Enter brings back the earlier sequence, however it was typed over" {
  set_time_limit(2m)
  tab = open_tab("/")
  tab.click("Sequence")
  tab.press("ctrl+a")
  if each(true, false) { tab.press("backspace") }
  if each(true, false) {
    press_each(tab, "A+ B+ B- A-")
  } else {
    tab.paste("Sequence", "A+ B+ B- A-")
  }

  tab.press("enter")
  for _ in 0..2 {
    tab.press("ctrl+z")
    expect tab.value("Sequence") == "A+ B+ C+ A− C− B−" and tab.is_visible("B− in step 6")
    expect tab.texts(css(".name .tool")) == ["Feeder", "Clamp", "Drill"] and tab.is_disabled("Undo")
    expect tab.stored(:local, "sequence")
      == `{"strokes":"A+ B+ C+ A− C− B−","tools":["feeder","clamp","drill"],"cuts":[]}`
  }

  tab.press("ctrl+shift+z")
  expect tab.value("Sequence") == "A+ B+ B− A−"
}

test "the keys undo and redo cuts in the field, but take back unfinished typing first" {
  set_time_limit(2m)
  as_cut = "A+ B+ B− A− = A+ B+ / B− / A− (own)"
  tab = open_with("A+ B+ B- A-")
  run_cuts(tab, [1, 3, 4])
  tab.press_in("Sequence", "ctrl+z")
  expect shown(tab) == "A+ B+ B− A− = A+ B+ / B− A− (proposed)"
  tab.press_in("Sequence", "ctrl+shift+z")
  expect shown(tab) == as_cut

  tab.press_in("Sequence", "end")
  press_each(tab, each(" C+", " C+ C-"))
  expect tab.value("Sequence").starts_with("A+ B+ B− A− C+")
  tab.press("ctrl+z")
  expect shown(tab) == as_cut
  tab.reload()
  expect shown(tab) == as_cut
}

test "the browser's own undo can't reach the field from a dialog, or by Ctrl+Y" {
  tab = open_tab("/")
  tab.press_in("Sequence", "ctrl+a")
  tab.press("backspace")
  press_each(tab, "A+ B+ B- A-")
  tab.click("How it works")
  for key in ["ctrl+z", "ctrl+z", "escape"] { tab.press(key) }
  expect tab.value("Sequence") == "A+ B+ B− A−"
  tab.press_in("Sequence", "ctrl+y")
  expect tab.value("Sequence") == "A+ B+ B− A−"
}

// All that one has at some moment, on the page and in the save.
fn work_in(tab: BrowserTab) -> List<Text> {
  [shown(tab), tab.stored(:local, "sequence") else ""] + tab.texts(css(".name .tool"))
}

test "any typing that is unfinished or refused is all taken back by Ctrl+Z, and stops Ctrl+Shift+Z" {
  set_time_limit(3m)
  tab = open_with_cuts(nested, [1, 4, 6])
  for target in ["Add a cylinder", "Undo"] { tab.click(target) }
  before = work_in(tab)
  for (text, key) in [
    ("", "end"),
    ("", "enter"),
    ("A+ B", "end"),
    ("A+ B", "tab"),
    ("A+ A-", "end"),
    ("A+ A- B+ B-", "end"),
    ("A+ A- B+", "enter"),
    ("A+ A- B+", "tab"),
    ("a+b+c+c-b-a-", "end"),
  ] {
    tab.type("Sequence", text)
    tab.press(key)
    typed = tab.texts(css(".stroke, #complaint"))
    tab.press_in("Sequence", "ctrl+shift+z")
    expect tab.value("Sequence") == text and tab.texts(css(".stroke, #complaint")) == typed
    tab.press("ctrl+z")
    expect tab.is_focused("Sequence") and tab.attribute("Sequence", "aria-invalid") != "true"
    expect work_in(tab) == before and tab.is_enabled("Redo")
  }
}

// Two models, each of which is a list of what one had.

type Choice = Int where 0 <= it <= 3
type TypingDeed = undo | redo | type_in(drafts: (Choice, Choice), is_kept: Bool)

const choices: List<Text> = [first_sequence, "A+ A−", "A− A+", "A+ B+ A− B−"]

test "Undo and Redo go through just the sequences that were kept" (
  deeds: (TypingDeed, TypingDeed, TypingDeed, TypingDeed),
) {
  tab = open_tab("/")
  var kept: List<Text> = [first_sequence], at = 0
  for deed in [TypingDeed.type_in((1, 3), true), deeds.0, deeds.1, deeds.2, deeds.3] {
    match deed {
      :undo if at > 0 => {
        tab.click("Undo")
        at -= 1
      }
      :redo if at + 1 < kept.size => {
        tab.click("Redo")
        at += 1
      }
      :type_in((first, last), is_kept) => {
        tab.type("Sequence", choices[first])
        tab.type("Sequence", choices[last])
        tab.press(if is_kept { "enter" } else { "escape" })
        if is_kept and choices[last] != kept[at] {
          at += 1
          kept = kept[..at] + [choices[last]]
        }
      }
      else => continue
    }

    expect tab.value("Sequence") == kept[at]
    expect tab.is_disabled("Undo") == (at == 0)
    expect tab.is_disabled("Redo") == (at + 1 == kept.size)
  }

  tab.reload()
  expect tab.value("Sequence") == kept[at]
}

type Deed =
  | undo
  | redo
  | type_nested
  | type_crossed
  | cut_everywhere
  | cut_late
  | give_up_cuts
  | move
  | change_tool
  | open

// Undo and Redo are done by key with the focus on `focused`, or else by their buttons.
fn carry_out(tab: BrowserTab, deed: Deed, focused: Text?) {
  match deed {
    :undo if focused is some(target) => tab.press_in(target, "ctrl+z")
    :redo if focused is some(target) => tab.press_in(target, "ctrl+shift+z")
    :undo => if tab.is_enabled("Undo") { tab.click("Undo") }
    :redo => if tab.is_enabled("Redo") { tab.click("Redo") }
    :type_nested => enter(tab, "A+ B+ B- A-")
    :type_crossed => enter(tab, "A+ B+ A- B-")
    :cut_everywhere | :cut_late => {
      tab.click("Try it yourself")
      first = if deed == :cut_late { 3 } else { 2 }
      for step in first..=tab.count(css(".practice .step")) { tab.click("Cut before step {step}") }
      tab.click(if tab.is_enabled("Run my groups") { "Run my groups" } else { "Close" })
      tab.press("0")
    }
    :give_up_cuts => if tab.count(css(".cure .link")) == 1 { tab.click(css(".cure .link")) }
    :move => tab.press_in(css(".stroke", text: "B+"), "left")
    :change_tool => {
      tab.click(css(".row-label.cylinder-0 .name"))
      tab.click("Ejector")
    }
    :open => open_example(tab, "Clamp and drill")
  }
}

// The model knows nothing of what a deed does. If the work is any different after it, it's a step.
test "whatever changes the work is one step, and Undo and Redo give just what one had" {
  set_time_limit(4m)
  var rng = random.new(each(1, 2, 3, 4))
  var deeds: List<Deed> = Deed.all[..] + Deed.all + [:undo, :undo, :redo]
  rng.shuffle(edit deeds)
  ways: List<Text?> = [none, "Sequence", "Add a cylinder"]

  tab = open_with("A+ B+ B- A-")
  run_cuts(tab, [1, 3, 4])
  tab.reload()
  var had: List<List<Text>> = [work_in(tab)], at = 0
  for deed in deeds {
    carry_out(tab, deed, ways[rng.below(ways.size)])
    now = work_in(tab)
    match deed {
      :undo => at = max(at - 1, 0)
      :redo => at = min(at + 1, had.size - 1)
      else => if now != had[at] {
        at += 1
        had = had[..at] + [now]
      }
    }

    expect now == had[at]
    expect tab.is_enabled("Undo") == (at > 0) and tab.is_enabled("Redo") == (at + 1 < had.size)
  }

  for (deed, stops) in [(Deed.undo, had[..at].reversed()), (Deed.redo, had[1..])] {
    for stop in stops {
      carry_out(tab, deed, ways[rng.below(ways.size)])
      expect work_in(tab) == stop
    }
  }
}
