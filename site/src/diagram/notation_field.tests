import test_tabs { BrowserTab, css, open_tab }
import ../visits { enter, open_with, run_cuts, shown }

with test_tabs

test "a typed sequence is tidied and drawn" {
  tab = open_with("a+b+(b-a-)")
  expect tab.value("Sequence") == "A+ B+ (A− B−)"
  expect tab.texts(css(".stroke")) == ["A+", "A−", "B+", "B−"]
  expect tab.is_visible("A− in step 3") and tab.is_visible("B− in step 3")
}

test "a mistake is explained and changes nothing, and Escape takes it back" {
  tab = open_with("A+ A-")
  enter(tab, "A+ B+ A-")
  expect tab.texts(css("#complaint")) == ["B has to end where it began, so add B−."]
  expect tab.value("Sequence") == "A+ B+ A-" and tab.count(css(".stroke")) == 2
  tab.press("escape")
  expect tab.value("Sequence") == "A+ A−" and not tab.has_text(css("form"), "B has to")
}

test "leaving the field tidies what is in it" {
  tab = open_tab("/")
  tab.type("Sequence", "A- A+")
  tab.press("tab")
  expect tab.texts(css(".stroke")) == ["A−", "A+"] and tab.value("Sequence") == "A− A+"
}

test "the diagram follows the typing, keeps its tools, and is undone in one step" {
  tab = open_tab("/")
  tab.type("Sequence", "A+ A-")
  expect tab.texts(css(".name .tool")) == ["Feeder"]
  tab.type("Sequence", "A+ A- B+ B- C+ C-")
  expect tab.texts(css(".name .tool")) == ["Feeder", "Clamp", "Drill"]
  tab.click("Undo")
  expect tab.value("Sequence") == "A+ B+ C+ A− C− B−" and tab.is_disabled("Undo")
}

test "Escape takes back what the typing has drawn" {
  tab = open_tab("/")
  tab.type("Sequence", "A+ A- B")
  expect tab.count(css(".stroke")) == 2
  tab.press("escape")
  expect tab.value("Sequence") == "A+ B+ C+ A− C− B−" and tab.count(css(".stroke")) == 6
}

test "leaving the field doesn't move the button that is being clicked" {
  tab = open_tab("/")
  tab.type("Sequence", each("", "A+ A-"))
  before = tab.bounding_box("Try it yourself")
  tab.press("tab")
  expect tab.bounding_box("Try it yourself") == before
}

test "typing that is taken back doesn't cost the work that Redo was keeping" {
  tab = open_with("A+ B+ B- A-")
  tab.click("Undo")
  tab.type("Sequence", "A+ A-")
  tab.press("escape")
  tab.click("Redo")
  expect tab.value("Sequence") == "A+ B+ B− A−"
}

fn press_each(tab: BrowserTab, text: Str) {
  for char in text.chars {
    tab.press(if char == ' ' { "space" } else { "{char}" })
  }
}

test "Ctrl+Z after Enter brings back the earlier sequence, however it was typed over" {
  set_time_limit(2m)
  tab = open_tab("/")
  tab.click("Sequence")
  tab.press("ctrl+a")
  if each(true, false) { tab.press("backspace") }
  if each(true, false) {
    press_each(tab, "A+ B+ B- A-")
  } else {
    tab.paste("Sequence", "A+ B+ B- A-")
  }

  tab.press("enter")
  for _ in 0..2 {
    tab.press("ctrl+z")
    expect tab.value("Sequence") == "A+ B+ C+ A− C− B−" and tab.is_visible("B− in step 6")
    expect tab.texts(css(".name .tool")) == ["Feeder", "Clamp", "Drill"] and tab.is_disabled("Undo")
    expect tab.stored(:local, "sequence")
      == `{"strokes":"A+ B+ C+ A− C− B−","tools":["feeder","clamp","drill"],"cuts":[]}`
  }

  tab.press("ctrl+shift+z")
  expect tab.value("Sequence") == "A+ B+ B− A−"
}

test "the keys undo and redo cuts in the field, but take back unfinished typing first" {
  set_time_limit(2m)
  as_cut = "A+ B+ B− A− = A+ B+ / B− / A− (own)"
  tab = open_with("A+ B+ B- A-")
  run_cuts(tab, [1, 3, 4])
  tab.press_in("Sequence", "ctrl+z")
  expect shown(tab) == "A+ B+ B− A− = A+ B+ / B− A− (proposed)"
  tab.press_in("Sequence", "ctrl+shift+z")
  expect shown(tab) == as_cut

  tab.press_in("Sequence", "end")
  press_each(tab, each(" C+", " C+ C-"))
  expect tab.value("Sequence").starts_with("A+ B+ B− A− C+")
  tab.press("ctrl+z")
  expect shown(tab) == as_cut
  tab.reload()
  expect shown(tab) == as_cut
}

test "the browser's own undo can't reach the field from a dialog, or by Ctrl+Y" {
  tab = open_tab("/")
  tab.press_in("Sequence", "ctrl+a")
  tab.press("backspace")
  press_each(tab, "A+ B+ B- A-")
  tab.click("How it works")
  for key in ["ctrl+z", "ctrl+z", "escape"] { tab.press(key) }
  expect tab.value("Sequence") == "A+ B+ B− A−"
  tab.press_in("Sequence", "ctrl+y")
  expect tab.value("Sequence") == "A+ B+ B− A−"
}
