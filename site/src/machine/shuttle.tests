import test_tabs { css }
import ../visits { open_with }

with test_tabs

test "only a cylinder that goes twice has shuttles, in either circuit" {
  tab = open_with("A+ B+ B- B+ B- A-")
  for wiring in ["Direct", "Cascade"] {
    tab.click(wiring)
    expect tab.texts(css(".shuttle")) == ["SB+", "SB−"]
    expect tab.count(css("#valve-1 .shuttle")) == 2
  }
}

test "a shuttle passes either signal, and its ball seals the other inlet" {
  tab = open_with("A+ B+ B- B+ B- A-")
  tab.click("Cascade")

  // The earlier stroke's inlet is on the left of SB+, and on the right of SB−.
  for (step, lit, side) in [
    (2, "SB+", "right"), (3, "SB−", "left"), (4, "SB+", "left"), (5, "SB−", "right"),
  ] {
    tab.click("Show step {step}")
    expect tab.texts(css(".shuttle:has(.pipe.live)")) == [lit]
    expect tab.texts(css(".shuttle:has(circle.{side})")) == [lit]
  }

  tab.click("Show step 1")
  expect tab.count(css(".shuttle .pipe.live")) == 0
}
