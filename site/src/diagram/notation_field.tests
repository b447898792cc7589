import test_tabs { css, open_tab, role }
import ../visits { enter, open_with }

with test_tabs

test "a typed sequence is tidied and drawn" {
  tab = open_with("a+b+(b-a-)")
  expect tab.value("Sequence") == "A+ B+ (A− B−)"
  expect tab.texts(css(".stroke")) == ["A+", "A−", "B+", "B−"]
  expect tab.is_visible("A− in step 3") and tab.is_visible("B− in step 3")
}

test "a mistake is explained and changes nothing, and Escape takes it back" {
  tab = open_with("A+ A-")
  enter(tab, "A+ B+ A-")
  expect tab.texts(css("#complaint")) == ["B has to end where it began, so add B−."]
  expect tab.value("Sequence") == "A+ B+ A-" and tab.count(css(".stroke")) == 2
  tab.press("escape")
  expect tab.value("Sequence") == "A+ A−" and not tab.has_text(css("form"), "B has to")
}

test "leaving the field accepts what is in it" {
  tab = open_tab("/")
  tab.type("Sequence", "A- A+")
  tab.press("tab")
  expect tab.texts(css(".stroke")) == ["A−", "A+"]
}
