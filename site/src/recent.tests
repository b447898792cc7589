import test_tabs { BrowserTab, css }
import ./visits { open_with }

with test_tabs

const mine = "A+ B+ C+ C− B− A−"

fn recent_in(tab: BrowserTab) -> List<Text> {
  tab.click("Recent")
  listed = tab.texts(css("[role=menuitem] .code"))
  tab.press("escape")
  listed
}

fn open_example(tab: BrowserTab, title: Str) {
  tab.click("Examples")
  tab.click(title)
}

fn pick(tab: BrowserTab, place: Int) {
  tab.click("Recent")
  tab.click(css("[role=menuitem]:nth-of-type({place})"))
}

test "one's own sequence is kept in Recent when examples replace it" {
  tab = open_with(mine)
  open_example(tab, "Peck drilling")
  open_example(tab, "Clamp and drill")
  tab.reload()
  expect recent_in(tab) == [mine]
  tab.click("Cascade")
  pick(tab, 1)
  expect tab.value("Sequence") == mine
  expect tab.texts(css(".name .tool")) == ["Feeder", "Clamp", "Drill"]
  expect tab.texts(css("#verdict"))[0].ends_with("when wired directly")
  tab.click("Undo")
  expect tab.value("Sequence") == "A+ B+ B− A−"
}
