// Steps that the page tests share.
import test_tabs { BrowserTab, css, open_tab }

pub fn open_with(sequence: Str) -> BrowserTab {
  tab = open_tab("/")
  enter(tab, sequence)
  tab
}

pub fn enter(tab: BrowserTab, sequence: Str) {
  tab.type("Sequence", sequence)
  tab.press("enter")
}

// How far each rod is out, of the 70 units that it can go.
pub fn rods(tab: BrowserTab) -> List<Text> {
  List.filled_by(tab.count(css(".barrel")), cylinder => {
    transform = tab.attribute(css("#rod-{cylinder}"), "transform") else "none"
    transform.replace("translate(", "").replace(".0 0)", "")
  })
}

// Step 1 has a cut to begin with, so naming it takes that away.
pub fn run_own_groups(tab: BrowserTab, steps: [Int]) {
  tab.click("Try it yourself")
  for step in steps { tab.click("Cut before step {step}") }
  tab.click("Run my groups")
  tab.click("Reset")
}

pub fn groups(tab: BrowserTab) -> Text {
  tab.click("Cascade")
  tab.texts(css(".group .strokes")).join(" / ")
}

pub fn link_from(tab: BrowserTab) -> Text {
  tab.click("Copy a link")
  "/?{(tab.copied() else "").cut('?').1 else ""}"
}
