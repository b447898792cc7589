// Steps that the page tests share.
import test_tabs { BrowserTab, open_tab }

pub fn open_with(sequence: Str) -> BrowserTab {
  tab = open_tab("/")
  enter(tab, sequence)
  tab
}

pub fn enter(tab: BrowserTab, sequence: Str) {
  tab.type("Sequence", sequence)
  tab.press("enter")
}
