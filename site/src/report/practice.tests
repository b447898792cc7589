import test_tabs { BrowserTab, css, open_tab, wait }
import ../visits { groups, open_with, run_cuts }

with test_tabs

fn cut(tab: BrowserTab, step: Int) -> Text {
  tab.click("Cut before step {step}")
  tab.texts(css(".mark"))[0]
}

test "each attempt is marked, and only a sound one can be run" {
  tab = open_with("A+ A- B+ B-")
  tab.click("Try it yourself")
  expect cut(tab, 2) == "B+ and B− share a group, so one line would feed both sides of valve B."
  expect tab.texts(css(".step.clashing")) == ["B+", "B−"] and tab.is_disabled("Run my groups")
  expect cut(tab, 4).starts_with("That works with 3 groups, but 2 would do.")
  expect cut(tab, 1) == "That works, and it can’t be done in fewer than 2 groups."
  expect not tab.is_disabled("Run my groups")
}

test "a group that runs over the end of the cycle can clash too" {
  tab = open_with("A+ B+ B- A-")
  tab.click("Try it yourself")
  _ = cut(tab, 3)
  expect cut(tab, 1) == "The cycle repeats, so A− and A+ share a group."
}

test "one's own groups are wired, until the page's are asked for or the sequence changes" {
  tab = open_with("A+ B+ B- A-")
  for finish in ["Use the fewest groups", "Add a cylinder"] {
    tab.click("Try it yourself")
    _ = cut(tab, 3) + cut(tab, 4)
    tab.click("Run my groups")
    expect tab.texts(css(".group .strokes")) == ["A+ B+", "B−", "A−"] and tab.is_visible("Pause")
    tab.click(finish)
    expect tab.texts(css(".group .strokes"))[1].starts_with("B− A−")
  }
}

test "the exercise starts over if another tab changes the sequence" {
  tab = open_with("A+ B+ B- A-")
  tab.click("Try it yourself")
  _ = cut(tab, 4)
  _ = open_with("A+ A-")
  wait(1s)
  expect tab.texts(css(".practice .step")) == ["A+", "A−"]
  expect tab.count(css(".cut[aria-pressed=true]")) == 1
}

test "with five cylinders, an attempt is called the best only when it is" {
  tab = open_with("A+ A- B+ C+ D+ E+ B- C- D- E-")
  tab.click("Try it yourself")
  _ = cut(tab, 2)
  expect cut(tab, 7).starts_with("That works with 3 groups, but 2 would do.")
  expect cut(tab, 1) == "That works, and it can’t be done in fewer than 2 groups."
}

test "an attempt is still set beside the fewest groups while one's own are wired" {
  tab = open_with("A+ B+ B- A-")
  for _ in 0..2 {
    tab.click("Try it yourself")
    _ = cut(tab, 3)
    expect cut(tab, 4).starts_with("That works with 3 groups, but 2 would do.")
    tab.click("Run my groups")
  }
}

test "one's own groups outlast a change of tool" {
  tab = open_with("A+ B+ B- A-")
  tab.click("Try it yourself")
  _ = cut(tab, 3) + cut(tab, 4)
  tab.click("Run my groups")
  tab.click("Cylinder B, Clamp")
  tab.click(css("[role=menuitemradio]", text: "Stamp"))
  expect tab.texts(css(".group .strokes")) == ["A+ B+", "B−", "A−"]
}

fn circuit_and_cuts(tab: BrowserTab) -> List<Text> {
  tab.texts(css(".heading small, .band, .group, .feed, .fault, .mark, li:has([aria-pressed=true])"))
}

test "a tool changes nothing of the circuit or the exercise, at any stage of it" {
  clicks = ["Cascade", "Try it yourself", "Cut before step 3", "Cut before step 4", "Run my groups"]
  tab = open_with("A+ B+ B- A-")
  for target in clicks[..each(0..=clicks.size)] { tab.click(target) }
  before = circuit_and_cuts(tab)

  // The exercise's dialog covers the menus, so the tools come from another tab.
  tab.store(:local, "sequence", `{"strokes":"A+ B+ B− A−","tools":["ejector","stamp"]}`)
  wait(100ms)
  expect tab.texts(css(".name .tool")) == ["Ejector", "Stamp"]
  expect circuit_and_cuts(tab) == before
}

test "one's own cuts are labelled when they make as few groups as the proposal" {
  tab = open_with("A+ B+ A- B-")
  run_cuts(tab, [2, 4])
  expect groups(tab) == "B− A+ / B+ A−"
  expect tab.has_text(css(".cure"), "These are your own cuts.")
  tab.click("Use the proposed groups")
  expect groups(tab) == "A+ B+ / A− B−" and not tab.has_text(css(".cure"), "your own cuts")
}

test "cuts that are just the proposal's aren't labelled, even over the end of the cycle" {
  tab = open_with("A+ A- B+ B-")
  run_cuts(tab, [2, 4])
  expect groups(tab) == "B− A+ / A− B+" and not tab.has_text(css(".cure"), "your own cuts")
}

test "the page behind the exercise is the same with Cascade on, so it shows no answer" {
  direct = open_with("A+ B+ B- A-")
  direct.click("Try it yourself")
  tab = open_tab("/")
  tab.click("Cascade")
  expect tab.has_text(css("main"), "line II")
  tab.click("Try it yourself")
  expect tab.texts(css("main")) == direct.texts(css("main"))
  expect not tab.has_text(css("main"), "line II") and tab.count(css(".band, .group")) == 0
}

test "closing the exercise gives back the cascade, at the step that it was in" {
  tab = open_with("A+ B+ B- A-")
  tab.click("Cascade")
  tab.click("Show step 3")
  before = tab.texts(css("main"))
  tab.click("Try it yourself")
  wait(1s)
  tab.click("Close")
  expect tab.texts(css("main")) == before and tab.is_focused("Try it yourself")
}
