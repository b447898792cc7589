import test_tabs { css, open_tab, wait }
import ./visits { open_with, rods }

with test_tabs

test "keys step, run, reset and rewire the machine" {
  tab = open_with("A+ B+ B- A-")
  tab.press_in("A+ in step 1", "w")
  tab.press("s")
  wait(2s)
  expect rods(tab) == ["70", "0"]
  tab.press("r")
  expect tab.is_visible("Pause")
  tab.press("0")
  expect rods(tab) == ["0", "0"] and tab.is_visible("Run")
}

test "a letter that is typed in the field isn't a shortcut" {
  tab = open_tab("/")
  tab.press_in("Sequence", "r")
  expect tab.is_visible("Run")
}

test "the help opens from its button or its key" {
  tab = open_tab("/")
  tab.press("?")
  expect tab.has_text(css("dialog"), "Run or pause")
  tab.press("escape")
  expect tab.count(css("dialog")) == 0
  tab.click("How it works")
  expect tab.has_text(css("dialog"), "Cascade")
  expect tab.has_text(css("dialog"), "Reversing valves change the line.")
  expect tab.has_text(css("dialog"), "A shuttle valve lets either of two signals reach one pilot")
}
