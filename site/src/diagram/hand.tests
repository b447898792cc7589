import test_tabs { BrowserTab, becomes_true, css, wait }
import ../visits { carry, open_with, x_of }

with test_tabs

test "a drag says what it would do, and does it only on the drop" {
  tab = open_with("A+ B+ B- A-")
  carry(tab, "B− in step 3", [3.9])
  expect tab.texts(css(".hint")) == ["Let go for A+ B+ A− B−, which has no jams."]
  expect tab.value("Sequence") == "A+ B+ B− A−"
  tab.pointer_up()
  expect tab.value("Sequence") == "A+ B+ A− B−"
}

test "a stroke that is dropped inside a step shares it" {
  tab = open_with("A+ B+ B- A-")
  carry(tab, "B− in step 3", [3.5])
  expect tab.texts(css(".hint")) == ["Let go for A+ B+ (A− B−), which has 1 jam."]
  tab.pointer_up()
  expect tab.value("Sequence") == "A+ B+ (A− B−)"
}

test "a return can't be dragged past its outward stroke" {
  tab = open_with("A+ B+ B- A-")
  carry(tab, "A− in step 4", [-0.2])
  tab.pointer_up()
  expect tab.value("Sequence") == "A+ A− B+ B−"
}

test "Escape abandons a drag" {
  tab = open_with("A+ B+ B- A-")
  carry(tab, "B− in step 3", [3.9])
  expect tab.count(css(".target")) == 1
  tab.press("escape")
  expect tab.count(css(".target")) == 0
  tab.pointer_up()
  expect tab.value("Sequence") == "A+ B+ B− A−"
}

test "a drag ends if the sequence changes under it" {
  tab = open_with("A+ B+ B- A-")
  carry(tab, "B+ in step 2", [0.0])
  tab.press_in("A+ in step 1", "right")
  tab.pointer_up()
  expect tab.value("Sequence") == "(A+ B+) B− A−"
}

test "a finger drags a stroke" {
  tab = open_with("A+ B+ B- A-")
  tab.finger_down("B+ in step 2", 20.0, 14.0)
  tab.finger_move(css("#plot"), x_of(tab, 0.0), 100.0)
  tab.finger_up()
  expect tab.value("Sequence") == "B+ A+ B− A−"
}

test "the arrow keys move a stroke, which keeps the focus" {
  tab = open_with("A+ B+ B- A-")
  tab.press_in("B− in step 3", "right")
  tab.press("right")
  expect tab.value("Sequence") == "A+ B+ A− B−" and tab.is_focused("B− in step 4")
}

test "a long diagram scrolls while a stroke is held at its edge" {
  tab = open_with("A+ A- B+ B- B+ B- C+ C- C+ C-")
  tab.resize(390, 800)
  tab.hover("A− in step 2")
  tab.pointer_down()
  tab.point_at(css("#timeline"), tab.bounding_box(css("#timeline")).width - 2.0, 100.0)
  expect becomes_true(10s, () => tab.has_text(css(".hint"), "C+ C− C+ C− A−,"))
  tab.pointer_up()
  expect tab.value("Sequence") == "A+ B+ B− B+ B− C+ C− C+ C− A−"
}

const whole_cell = "A+ B+ (A− C+) C− D+ (B− D−) E+ E−"

test "a finger that slips down a stroke's edge doesn't move the stroke" {
  tab = open_with(whole_cell)
  tab.resize(390, 800)
  wait(300ms)
  tab.finger_down("A− in step 3", 1.0, 6.0)
  tab.finger_move("A− in step 3", 1.0, 18.0)
  tab.finger_up()
  expect tab.value("Sequence") == whole_cell
}

test "a stroke goes as far as it is carried, wherever it was picked up" {
  set_time_limit(2m)
  tab = open_with(whole_cell)
  tab.resize(each(390, 800), 800)
  for grip in [0.05, 0.5, 0.95] {
    for (steps, outcome) in [(-0.5, "A− C+ C−"), (0.0, "(A− C+) C−"), (1.0, "C+ (A− C−)")] {
      wait(300ms)
      (plot, stroke) = (tab.bounding_box(css("#plot")), tab.bounding_box("A− in step 3"))
      x = stroke.x - plot.x + grip * stroke.width
      tab.point_at(css("#plot"), x, 26.0)
      tab.pointer_down()
      tab.point_at(css("#plot"), x + steps * plot.width / 8.5, 60.0)
      expect tab.texts(css(".hint b")) == ["A+ B+ {outcome} D+ (B− D−) E+ E−"]
      tab.press("escape")
      tab.pointer_up()
    }
  }
}

fn shows_focused_stroke(tab: BrowserTab) -> Bool {
  (window, stroke) = (tab.bounding_box(css("#timeline")), tab.bounding_box(css(".stroke:focus")))
  window.x <= stroke.x and stroke.x + stroke.width <= window.x + window.width
}

test "a long diagram scrolls after a stroke that the arrow keys move" {
  set_time_limit(2m)
  tab = open_with("A+ A- B+ B- B+ B- C+ C- C+ C-")
  tab.resize(390, 800)
  tab.focus("A− in step 2")
  for _ in 0..16 { tab.press("right") }
  wait(300ms)
  expect tab.is_focused("A− in step 10") and becomes_true(5s, () => shows_focused_stroke(tab))
}

test "the focused stroke is in sight after every arrow key, to either end and back" {
  set_time_limit(2m)
  tab = open_with("A+ B+ B- (B+ C+) B- C- C+ C- A-")
  tab.resize(390, 800)
  for (stroke, keys) in [("A+ in step 1", ["right", "left"]), ("A− in step 9", ["left"])] {
    tab.focus(stroke)
    for key in keys {
      for _ in 0..14 {
        tab.press(key)
        wait(250ms)
        expect becomes_true(5s, () => shows_focused_stroke(tab))
      }
    }
  }

  expect tab.value("Sequence") == "A+ A− B+ B− (B+ C+) B− C− C+ C−"
}

test "Alt+Left leaves a focused stroke alone, and Left still moves it" {
  tab = open_with("A+ B+ B- A-")
  tab.press_in("B+ in step 2", "alt+left")
  expect tab.value("Sequence") == "A+ B+ B− A−"
  tab.press_in("B+ in step 2", "left")
  expect tab.value("Sequence") == "(A+ B+) B− A−"
}

test "no arrow key with Alt, Ctrl or Meta moves any stroke" {
  tab = open_with("A+ B+ B- A-")
  for stroke in ["A+ in step 1", "B+ in step 2", "B− in step 3", "A− in step 4"] {
    tab.focus(stroke)
    for held in ["alt", "ctrl", "meta", "ctrl+alt", "meta+shift"] {
      for arrow in ["left", "right", "up", "down"] {
        tab.press("{held}+{arrow}")
        expect tab.value("Sequence") == "A+ B+ B− A−"
      }
    }
  }
}
