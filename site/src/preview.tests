import test_tabs { css, open_tab, wait }
import ./visits { enter, open_with, rods }

with test_tabs

test "each step moves its rod and presses the switch at the far end" {
  tab = open_with("A+ B+ A- B-")
  expect rods(tab) == ["0", "0"] and tab.texts(css(".roller.pressed")) == ["a0", "b0"]
  var seen = List<Text>()
  for _ in 0..4 {
    tab.click("Step")
    wait(3s)
    seen.push((rods(tab) + tab.texts(css(".roller.pressed"))).join(" "))
  }

  expect seen == ["70 0 a1 b0", "70 70 a1 b1", "0 70 a0 b1", "0 0 a0 b0"]
}

test "a run stalls at the jam, and Rerun starts from rest" {
  tab = open_tab("/")
  tab.click("Run")
  wait(10s)
  expect rods(tab) == ["70", "0", "0"] and tab.is_disabled("Step")
  tab.click("Rerun")
  expect rods(tab) == ["0", "0", "0"] and tab.is_visible("Pause")
}

test "Pause holds a rod between its switches, and Reset sends it home" {
  tab = open_with("A+ A-")
  tab.click("Run")
  wait(1s)
  tab.click("Pause")
  held = rods(tab)
  wait(5s)
  expect rods(tab) == held and tab.count(css(".roller.pressed")) == 0
  tab.click("Reset")
  expect rods(tab) == ["0"]
}

test "the speed changes how long a step takes" {
  tab = open_with("A+ A-")
  tab.type("Speed", "Fast")
  tab.click("Step")
  wait(800ms)
  expect rods(tab) == ["70"]
}

test "an edit puts the machine at rest, and going back doesn't revive the run" {
  tab = open_with("A+ B+ C+ A- B- C-")
  tab.click("Run")
  wait(5s)
  enter(tab, "A+ A-")
  expect rods(tab) == ["0"] and tab.is_visible("Run")
  enter(tab, "A+ B+ C+ A- B- C-")
  wait(2s)
  expect rods(tab) == ["0", "0", "0"] and tab.is_visible("Run")
}

test "the pressed switch is drawn where the rod's cam is" {
  tab = open_with("A+ A-")

  // The cam is at 130 when the rod is in, and the stroke is 70 long.
  expect tab.attribute(css(".roller.pressed circle"), "cx") == "130"
  tab.click("Show step 2")
  expect tab.attribute(css(".roller.pressed circle"), "cx") == "200"
}
