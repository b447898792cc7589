import test_tabs { BrowserTab, css, wait }
import ../visits { open_with, rods }

with test_tabs

// Lists the bars of this class on a diagram of two cylinders, as "A+3" for A+'s pilot in step 3.
fn bars(tab: BrowserTab, class: Str) -> Text {
  var found = List<Text>()
  for pilot in ["A+", "A−", "B+", "B−"] {
    for step in 1..=4 {
      if tab.count(css("{class}[data-signal='{pilot}{step}']")) > 0 { found.push("{pilot}{step}") }
    }
  }

  found.join(" ")
}

test "each step is headed by its trigger, and each stroke ends at its switch" {
  tab = open_with("A+ B+ (A- B-) B+ B-")
  expect tab.texts(css(".heading small")) == ["Start·b0′", "a1", "b1", "a0·b0", "b1′"]
  expect tab.texts(css(".switch")) == ["a1", "b1", "a0", "b0", "b1′", "b0′"]
}

test "the bars show when each pilot has air, and where two overlap" {
  tab = open_with("A+ B+ B- A-")
  expect bars(tab, ".signal") == "A+1 A−1 A−2 A−4 B+2 B+3 B+4 B−3"
  expect bars(tab, ".brief") == "A+1 A−2 B+4 B−3"
  expect bars(tab, ".jammed") == "A+1 A−1 B+3 B−3"
  expect tab.texts(css(".stroke.jammed")) == ["A+", "B−"]
  expect tab.texts(css(".heading.jammed b")) == ["1", "3"]
}

test "a step's heading takes the machine there, and stops it" {
  tab = open_with("A+ B+ A- B-")
  expect tab.count(css(".cursor")) == 0
  tab.click("Run")
  tab.click("Show step 4")
  wait(2s)
  expect rods(tab) == ["0", "70"] and tab.count(css(".cursor")) == 1
}

fn center(tab: BrowserTab, target: Str) -> Int {
  box = tab.bounding_box(target)
  (box.x + box.width / 2.0).round().to_int() else -1
}

test "strokes sit under their headings, and arrows lead to the next stroke" {
  tab = open_with("A+ B+ (A- B-)")
  expect center(tab, "B+ in step 2") == center(tab, "Show step 2")
  expect center(tab, "A− in step 3") == center(tab, "Show step 3")

  // a1 points down to B's lower level, and b1 points up to A's upper one.
  expect tab.bounding_box(css(".arrow:not(.up)")).height == 100.0
  expect tab.bounding_box(css(".arrow.up")).height == 70.0
  tab.click("Show step 3")
  expect center(tab, css(".cursor")) == center(tab, css(".switch", text: "b1"))
}

test "a jam marks its own stroke, and not one that shares its step" {
  tab = open_with("A+ B+ (A- B-)")
  expect tab.texts(css(".stroke.jammed")) == ["B−"] and bars(tab, ".jammed") == "B+3 B−3"
}

test "air on both pilots isn't a jam while the rod should stand still" {
  tab = open_with("A+ B+ A- C+ B- C-")
  expect tab.count(css(".signal[data-signal='C+1'], .signal[data-signal='C−1']")) == 2
  expect tab.count(css(".jammed[data-signal$='1']")) == 0
}
