// Steps that the page tests share.
import test_tabs { BrowserTab, css, open_tab }

pub fn open_with(sequence: Str) -> BrowserTab {
  tab = open_tab("/")
  enter(tab, sequence)
  tab
}

pub fn enter(tab: BrowserTab, sequence: Str) {
  tab.type("Sequence", sequence)
  tab.press("enter")
}

// How far each rod is out, of the 70 units that it can go.
pub fn rods(tab: BrowserTab) -> List<Text> {
  List.filled_by(tab.count(css(".barrel")), cylinder => {
    transform = tab.attribute(css("#rod-{cylinder}"), "transform") else "none"
    transform.replace("translate(", "").replace(".0 0)", "")
  })
}
