import test_tabs { css }
import ../visits { open_with, rods }

with test_tabs

test "cylinders can be added until there are five, each with a tool of its own" {
  tab = open_with("A+ A-")
  for _ in 0..4 { tab.click("Add a cylinder") }
  expect tab.value("Sequence") == "A+ A− B+ B− C+ C− D+ D− E+ E−"
  expect tab.texts(css(".name .tool")) == ["Feeder", "Clamp", "Drill", "Stamp", "Ejector"]
  expect tab.is_disabled("Add a cylinder")
}

test "removing a cylinder moves the later ones up a letter, and the last one stays" {
  tab = open_with("A+ B+ B- A-")
  tab.click("Cylinder A, Feeder")
  tab.click("Remove cylinder A")
  expect tab.value("Sequence") == "A+ A−"
  tab.click("Cylinder A, Clamp")
  expect tab.is_disabled("Remove cylinder A")
}

test "a cylinder's menu changes its tool, where it begins and how often it goes" {
  tab = open_with("A+ B+ A- B-")
  tab.click("Cylinder B, Clamp")
  tab.click(css("[role=menuitemradio]", text: "Stamp"))
  tab.click("Cylinder B, Stamp")
  tab.click("Begins with its rod out")
  expect tab.value("Sequence") == "A+ B− A− B+" and rods(tab) == ["0", "70"]
  tab.click("Goes twice in a cycle")
  expect tab.value("Sequence") == "A+ B− A− B+ B− B+"
}
