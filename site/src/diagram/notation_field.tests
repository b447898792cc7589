import test_tabs { css, open_tab }
import ../visits { enter, open_with }

with test_tabs

test "a typed sequence is tidied and drawn" {
  tab = open_with("a+b+(b-a-)")
  expect tab.value("Sequence") == "A+ B+ (A− B−)"
  expect tab.texts(css(".stroke")) == ["A+", "A−", "B+", "B−"]
  expect tab.is_visible("A− in step 3") and tab.is_visible("B− in step 3")
}

test "a mistake is explained and changes nothing, and Escape takes it back" {
  tab = open_with("A+ A-")
  enter(tab, "A+ B+ A-")
  expect tab.texts(css("#complaint")) == ["B has to end where it began, so add B−."]
  expect tab.value("Sequence") == "A+ B+ A-" and tab.count(css(".stroke")) == 2
  tab.press("escape")
  expect tab.value("Sequence") == "A+ A−" and not tab.has_text(css("form"), "B has to")
}

test "leaving the field tidies what is in it" {
  tab = open_tab("/")
  tab.type("Sequence", "A- A+")
  tab.press("tab")
  expect tab.texts(css(".stroke")) == ["A−", "A+"] and tab.value("Sequence") == "A− A+"
}

test "Escape takes back what the typing has drawn" {
  tab = open_tab("/")
  tab.type("Sequence", "A+ A- B")
  expect tab.count(css(".stroke")) == 2
  tab.press("escape")
  expect tab.value("Sequence") == "A+ B+ C+ A− C− B−" and tab.count(css(".stroke")) == 6
}

test "leaving the field doesn't move the button that is being clicked" {
  tab = open_tab("/")
  tab.type("Sequence", each("", "A+ A-"))
  before = tab.bounding_box("Try it yourself")
  tab.press("tab")
  expect tab.bounding_box("Try it yourself") == before
}
