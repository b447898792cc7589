import test_tabs { BrowserTab, becomes_true, css, open_tab, wait }
import ./rules/examples { Example }
import ./rules/sequence { letter }
import ./visits { enter, open_with, rods }

with test_tabs

const longest = "A+ B+ B- B+ B- C+ C- C+ C- D+ D- D+ D- E+ E- E+ E- A- A+ A-"

test "README.md's example runs as it is shown" {
  tab = open_with("A+ B+ B- A-")
  expect tab.texts(css("#verdict, .fault :is(h3, p)")) == [
    "2 jams when wired directly",
    "Step 1: valve A is told both ways",
    "a0 (with Start) calls for A+, but b0 is still pressed and calls for A−.",
    "Step 3: valve B is told both ways",
    "b1 calls for B−, but a1 is still pressed and calls for B+.",
  ]
  tab.click("Run")
  wait(1s)
  expect tab.texts(css(".caption b")) == ["Stalled in step 1."]

  tab.click("Divide into groups and run")
  expect tab.texts(css("#verdict")) == ["2 jams cured by the cascade"]
  expect tab.texts(css(".group :is(.numeral, .strokes, small)"))
    == ["I", "A+ B+", "Switched on by Start·a0", "II", "B− A−", "Switched on by b1"]

  tab.click("Build sheet")
  expect tab.texts(css(".parts td:last-child"))
    == ["A, B", "VA, VB", "R1", "a0, a1, b0, b1", "Start"]
  expect tab.texts(css(".hoses h3")) == ["20 hoses"] and tab.is_visible("Print")
  expect tab.texts(css(".run:nth-child(4) :is(h4, li)"))
    == ["Step 3: B−", "16. line I → b1:1", "17. b1:2 → R1:12", "18. line II → VB:12"]
}

test "the longest sequence runs, and can be swapped for the shortest on the way" {
  tab = open_with(longest)
  tab.click("Cascade")
  tab.click("Show step 16")
  tab.click("Step")
  wait(1s)
  expect rods(tab) == ["70", "0", "0", "0", "70"] and tab.count(css(".group")) == 15
  tab.click("Direct")
  tab.click("Show step 20")
  enter(tab, "A- A+")
  expect rods(tab) == ["70"] and tab.count(css(".fault")) == 0
}

test "on a phone the page fits, and the bench scrolls to the rod that is moving" {
  tab = open_with(longest)
  tab.resize(390, 800)
  tab.click("Cascade")
  expect not tab.overflows_horizontally(css("html"))
  expect tab.bounding_box(css("#valve-3")).x > 390.0
  tab.click("Show step 10")
  expect becomes_true(10s, () => 0.0 < tab.bounding_box(css("#valve-3")).x < 200.0)
}

fn comes_into_sight(tab: BrowserTab, cylinder: Size) -> Bool {
  becomes_true(5s, () => {
    valve = tab.bounding_box(css("#valve-{cylinder} .housing"))
    0.0 < valve.x and valve.x + valve.width < 390.0
  })
}

test "on a phone a stall shows the valve that is jammed, and not its partner" {
  tab = open_with("A+ B+ C+ D+ E+ (A- E-) B- C- D-")
  tab.resize(390, 800)
  tab.click("Show step 6")
  expect tab.count(css("#valve-4.jammed")) == 1 and comes_into_sight(tab, 4)
}

test "on a phone, every fault's Show brings its own cylinder into sight" {
  tab = open_with(each("A+ A- B+ B- C+ C- D+ D-", "(A+ B+ C+ D+) A- B- C- D-"))
  tab.resize(390, 800)
  for wiring in ["Direct", "Cascade"] {
    tab.click(wiring)
    headings = tab.texts(css(".fault h3"))
    expect headings.size >= 3
    for at, heading in headings {
      title = (heading.cut_text(": ").1 else "").replace("valve ", "")
      cylinder = [0, 1, 2, 3].find_where(it => title.starts_with(letter(it))) else panic("no rod")
      tab.click(css(".fault:nth-child({at + 1}) button"))
      expect comes_into_sight(tab, cylinder)
    }
  }
}

fn bottom_of(tab: BrowserTab, selector: Str) -> F64 {
  box = tab.bounding_box(css(selector))
  box.y + box.height
}

test "at 1366×768, an example with up to three cylinders shows its whole bench and its caption" {
  set_time_limit(2m)
  tab = open_with("A+ A-")
  tab.resize(1366, 768)
  for example in Example.all.filter(it => it.tools.size <= 3) {
    enter(tab, example.strokes)
    for wiring in ["Direct", "Cascade"] {
      tab.click(wiring)
      tab.click("Show step 1")
      expect tab.bounding_box(css("h1")).y >= 0.0 and bottom_of(tab, ".caption") <= 768.0
      expect bottom_of(tab, "#bench-window") <= tab.bounding_box(css(".caption")).y
    }
  }
}

test "so does the caption of a bench with twelve lines, or of a step with several jams" {
  (link, wiring) = each(
    ("A%2BA-A%2BA-B%2BB-B%2BB-C%2BC-C%2BC-&cuts=1+2+3+4+5+6+7+8+9+10+11+12", "Cascade"),
    ("(A%2BB%2BC%2B)A-B-C-", "Direct"),
  )
  tab = open_tab("/?strokes={link}")
  tab.resize(1366, 768)
  tab.click(wiring)
  tab.click("Show step 1")
  expect tab.bounding_box(css("h1")).y >= 0.0 and bottom_of(tab, ".caption") <= 768.0

  // A browser's own bars leave about this much of such a screen.
  tab.resize(1366, 640)
  expect bottom_of(tab, ".caption") <= 640.0
}

test "random use never breaks the page" {
  set_time_limit(2m)
  tab = open_with("A+ B+ (A- C+) C- B-")
  tab.set_frame_rate(4)
  tab.run_random_steps(120)
  expect tab.count(css(".stroke")) >= 2
}
