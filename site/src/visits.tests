// The steps and questions that the page tests share.
import test_tabs { BrowserTab, css, open_tab, wait }

// What a fresh browser shows.
pub const first_sequence = "A+ B+ C+ A− C− B−"

pub const nested = "A+ B+ C+ C− B− A−"
pub const classic_link = "/?strokes=A%2BB%2BB-A-"

pub fn open_with(sequence: Str) -> BrowserTab {
  tab = open_tab("/")
  enter(tab, sequence)
  tab
}

pub fn open_with_cuts(sequence: Str, steps: [Int]) -> BrowserTab {
  tab = open_with(sequence)
  run_cuts(tab, steps)
  tab
}

const each_rod_twice = "A+A-A+A-B+B-B+B-C+C-C+C-D+D-D+D-E+E-E+E-"

// Opens a link to twenty steps, with a cut before each.
pub fn open_twenty_groups(strokes: Str = each_rod_twice) -> BrowserTab {
  cuts = List.filled_by(20, step => "{step + 1}").join("+")
  open_tab("/?strokes={strokes.replace("+", "%2B")}&cuts={cuts}")
}

pub fn enter(tab: BrowserTab, sequence: Str) {
  tab.type("Sequence", sequence)
  tab.press("enter")
}

pub fn open_example(tab: BrowserTab, title: Str) {
  tab.click("Examples")
  tab.click(title)
}

// Opens the entry at this place in Recent, counting from 1.
pub fn pick(tab: BrowserTab, place: Int) {
  tab.click("Recent")
  tab.click(css("[role=menuitem]:nth-of-type({place})"))
}

// Runs groups that are cut before just these steps, in this order, and puts the machine at rest.
pub fn run_cuts(tab: BrowserTab, steps: [Int]) {
  tab.click("Try it yourself")

  // The exercise opens with a cut before step 1.
  if not steps.has(1) { tab.click("Cut before step 1") }
  for step in steps {
    if step != 1 { tab.click("Cut before step {step}") }
  }

  tab.click("Run my groups")
  tab.click("Reset")
}

// Something that a person does, for a test that goes through a list of such things.
pub type Gesture =
  | click(Text)
  | press(target: Text, key: Text)
  | choose(menu: Text, item: Text)
  | pick(place: Int)
  | run_cuts(steps: List<Int>)

pub fn perform(tab: BrowserTab, gestures: [Gesture]) {
  for gesture in gestures {
    match gesture {
      :click(target) => tab.click(target)
      :press(target, key) => tab.press_in(target, key)
      :choose(menu, item) => for target in [menu, item] { tab.click(target) }
      :pick(place) => pick(tab, place)
      :run_cuts(steps) => run_cuts(tab, steps)
    }
  }
}

// Picks a stroke up and takes it to each of these positions, without letting go. A stroke glides to
// its place, so it is given time to get there first.
pub fn carry(tab: BrowserTab, stroke: Str, positions: [F64]) {
  wait(300ms)
  tab.hover(stroke)
  tab.pointer_down()
  for position in positions { tab.point_at(css("#plot"), x_of(tab, position), 100.0) }
}

// How many pixels across the diagram a position is. Positions are counted in steps, and there is a
// margin of a quarter of a step at each end.
pub fn x_of(tab: BrowserTab, position: F64) -> F64 {
  steps = F64(tab.count(css(".headings button")))
  tab.bounding_box(css("#plot")).width * (position + 0.25) / (steps + 0.5)
}

// How far each rod is out, of the 70 units that it can go.
pub fn rods(tab: BrowserTab) -> List<Text> {
  List.filled_by(tab.count(css(".barrel")), cylinder => {
    transform = tab.attribute(css("#rod-{cylinder}"), "transform") else "none"
    transform.replace("translate(", "").replace(".0 0)", "")
  })
}

pub fn groups(tab: BrowserTab) -> Text {
  tab.click("Cascade")
  tab.texts(css(".group .strokes")).join(" / ")
}

// The sequence and its groups, and whether they are labelled as one's own.
pub fn shown(tab: BrowserTab) -> Text {
  listed = groups(tab)
  label = if tab.has_text(css(".cure"), "These are your own cuts.") { "own" } else { "proposed" }
  "{tab.value("Sequence")} = {listed} ({label})"
}

pub fn link_from(tab: BrowserTab) -> Text {
  tab.click("Copy a link")
  "/?{(tab.copied() else "").cut('?').1 else ""}"
}

// The strokes of each entry, and if asked its tools and cuts too.
pub fn recent_in(tab: BrowserTab, with_details: Bool = false) -> List<Text> {
  tab.click("Recent")
  listed = tab.texts(css(if with_details { "[role=menuitem]" } else { "[role=menuitem] b" }))
  tab.press("escape")
  listed
}

// The rows of the table in this section, which has `width` columns.
pub fn rows(tab: BrowserTab, section: Str, width: Size) -> List<Text> {
  tab.texts(css("{section} tbody td")).chunks(width).map(cells => cells.join(" | "))
}
