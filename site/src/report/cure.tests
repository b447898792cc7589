import test_tabs { css, open_tab, wait }
import ../visits { enter, open_with, rods }

with test_tabs

test "the cure divides the sequence, and the machine runs past its jams" {
  tab = open_tab("/")
  tab.set_frame_rate(10)
  tab.click("Run")
  wait(3s)
  tab.click("Divide into groups and run")
  expect tab.texts(css(".group .strokes")) == ["A+ B+ C+", "A− C− B−"]
  expect tab.texts(css(".group small")) == ["Switched on by Start·b0", "Switched on by c1"]
  expect tab.texts(css("#verdict")) == ["2 jams cured by the cascade"]
  expect tab.count(css(".stroke.jammed")) == 0 and tab.count(css(".signal.jammed")) == 0

  // Each step takes 1.4 seconds, so this is just into step 6.
  wait(7.4s)
  expect rods(tab) == ["0", "70", "0"]
  expect tab.texts(css(".group[aria-current=true] .numeral")) == ["II"]
  expect tab.texts(css(".line.live")) == ["II"]
}

test "each cured jam says why its switch no longer matters" {
  tab = open_with("A+ B+ B- A-")
  tab.click("Cascade")
  expect tab.texts(css(".fault p")) == [
    "b0 is still pressed, but A− is now fed from line II, and only line I has air.",
    "a1 is still pressed, but B+ is now fed from line I, and only line II has air.",
  ]
  tab.click("Go back to direct wiring")
  expect tab.texts(css("#verdict")) == ["2 jams when wired directly"]
  expect tab.count(css(".band")) == 0 and tab.count(css(".reversing")) == 0
}

test "a group's first stroke comes from its line, and its last switch selects the next" {
  tab = open_with("A+ B+ B- C+ C- A-")
  tab.click("Cascade")
  expect tab.texts(css(".heading small")) == ["line I", "a1", "line II", "b0", "line III", "c0"]
  pilots = ["#reversing-2 .to-14", "#reversing-1 .to-12", "#reversing-2 .to-12"]
  expect pilots.map(pilot => tab.texts(css("{pilot} .tag")).join(" ")) == ["Start a0", "b1", "c1"]
  tab.click("Show step 3")
  expect tab.texts(css(".caption p")) == [
    "Step 3. b1 shifts R1 to 1→2. That switches the air to line II, which starts B−. Clamp releases the part.",
  ]
}

test "the groups follow an edit, and may run over the end of the cycle" {
  tab = open_tab("/")
  tab.click("Cascade")
  enter(tab, "A+ A- B+ B-")
  expect tab.texts(css(".group .strokes")) == ["B− A+", "A− B+"]
  expect tab.texts(css(".band")) == ["Group I", "Group II", "Group I"]
  widths = tab.bounding_boxes(css(".band")).map(box => box.width)
  expect widths.map(width => (width / widths[0]).to_fixed(1)) == ["1.0", "2.0", "1.0"]
}

test "a machine that has stalled offers the cure on the spot" {
  tab = open_with("A+ B+ B- A-")
  expect not tab.is_visible("Cure it")
  tab.click("Run")
  wait(1s)
  tab.click("Cure it")
  wait(1.6s)
  expect rods(tab) == ["70", "0"] and tab.is_focused("Pause")
}
