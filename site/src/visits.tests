// Steps that the page tests share.
import test_tabs { BrowserTab, css, open_tab }

pub fn open_with(sequence: Str) -> BrowserTab {
  tab = open_tab("/")
  enter(tab, sequence)
  tab
}

pub fn enter(tab: BrowserTab, sequence: Str) {
  tab.type("Sequence", sequence)
  tab.press("enter")
}

// How far each rod is out, of the 70 units that it can go.
pub fn rods(tab: BrowserTab) -> List<Text> {
  List.filled_by(tab.count(css(".barrel")), cylinder => {
    transform = tab.attribute(css("#rod-{cylinder}"), "transform") else "none"
    transform.replace("translate(", "").replace(".0 0)", "")
  })
}

// Runs groups that are cut before just these steps, in this order, and puts the machine at rest.
pub fn run_cuts(tab: BrowserTab, steps: [Int]) {
  tab.click("Try it yourself")

  // The exercise opens with a cut before step 1.
  if not steps.has(1) { tab.click("Cut before step 1") }
  for step in steps {
    if step != 1 { tab.click("Cut before step {step}") }
  }

  tab.click("Run my groups")
  tab.click("Reset")
}

pub fn groups(tab: BrowserTab) -> Text {
  tab.click("Cascade")
  tab.texts(css(".group .strokes")).join(" / ")
}

pub fn link_from(tab: BrowserTab) -> Text {
  tab.click("Copy a link")
  "/?{(tab.copied() else "").cut('?').1 else ""}"
}

// The sequence and its groups, and whether they are labelled as one's own.
pub fn shown(tab: BrowserTab) -> Text {
  listed = groups(tab)
  label = if tab.has_text(css(".cure"), "These are your own cuts.") { "own" } else { "proposed" }
  "{tab.value("Sequence")} = {listed} ({label})"
}

pub fn recent_in(tab: BrowserTab) -> List<Text> {
  tab.click("Recent")
  listed = tab.texts(css("[role=menuitem] b"))
  tab.press("escape")
  listed
}

pub fn open_example(tab: BrowserTab, title: Str) {
  tab.click("Examples")
  tab.click(title)
}

pub fn pick(tab: BrowserTab, place: Int) {
  tab.click("Recent")
  tab.click(css("[role=menuitem]:nth-of-type({place})"))
}
