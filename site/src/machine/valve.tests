import test_tabs { css, wait }
import ../visits { open_with }

with test_tabs

test "each pilot is piped through the switches of the step before its stroke" {
  tab = open_with("A+ B+ (A- B-)")
  expect tab.texts(css("#valve-0 .tag")) == ["Start", "a0", "b0", "b1"]
  expect tab.texts(css("#valve-1 .tag")) == ["a1", "b1"]
}

test "a pilot has air only while all its switches are pressed" {
  tab = open_with("A+ B+ A- B-")
  expect tab.texts(css(".pilot.live")) == ["B−"]
  tab.click("Step")
  wait(100ms)
  expect tab.texts(css(".pilot.live")) == ["A+", "B−"]
  wait(2s)
  expect tab.texts(css(".pilot.live")) == ["A+", "B+"]
  expect tab.count(css("#valve-0 .spool.out")) == 1 and tab.count(css("#valve-1 .spool.out")) == 0
}

test "a jammed valve has air on both pilots, through the two switches that are pressed" {
  tab = open_with("A+ B+ B- A-")
  expect tab.count(css(".valve.jammed")) == 0
  tab.click("Run")
  wait(2s)
  expect tab.texts(css(".valve.jammed .pilot.live")) == ["A−", "A+"]
  expect tab.texts(css(".valve.jammed .calling .tag.pressed")) == ["Start", "a0", "b0"]
}

test "in a cascade, each pipe rises from its own group's line" {
  tab = open_with("A+ B+ B- A-")
  tab.click("Cascade")
  tab.click("Show step 3")

  // Line II is live. It feeds B− itself and A− through b0, while a1 is pressed and has no air.
  expect tab.texts(css(".feed:has(.joint.live) .tag")) == ["b0", "Start", "a0"]
  expect tab.texts(css(".pilot.live")) == ["B−"]
    and tab.texts(css("#valve-1 .tag.pressed")) == ["a1"]
  line_y = tab.attribute(css(".line.live text"), "y") else "none"
  expect tab.count(css(".joint[cy='{line_y}']")) == 3
  expect tab.count(css(".joint.live[cy='{line_y}']")) == 3
}

test "no air rises from a line that is off, even through a pressed switch" {
  tab = open_with("A+ B+ B- A-")
  tab.click("Cascade")
  tab.click("Show step 3")
  expect tab.count(css(".feed:not(:has(.joint.live)) .tag.pressed")) == 2
  expect tab.count(css(".feed:not(:has(.joint.live)) .pipe.live")) == 0
  expect tab.texts(css(".reversing .title")) == ["R1 1→2"]
}

test "the valve sends air behind the piston to extend, and in front of it to retract" {
  tab = open_with("(A+ B-) (A- B+)")

  // The pipe to the back of the barrel begins at x = 18, and the one to its front at 106.
  expect tab.count(css("#valve-0 .live[d^='M18 ']")) == 0
  expect tab.count(css("#valve-0 .live[d^='M106 ']")) == 1
  expect tab.count(css("#valve-1 .live[d^='M18 ']")) == 1
  expect tab.count(css("#valve-1 .live[d^='M106 ']")) == 0
}
