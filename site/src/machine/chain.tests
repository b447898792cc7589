import test_tabs { BrowserTab, css, wait }
import ../visits { open_with }

with test_tabs

fn open_cascade(sequence: Str) -> BrowserTab {
  tab = open_with(sequence)
  tab.click("Cascade")
  tab
}

// What each valve's label says, once its spool has been seen to agree.
fn positions(tab: BrowserTab) -> Text {
  labels = tab.texts(css(".reversing .title"))
  for at, label in labels {
    expect tab.count(css("#reversing-{at + 1} .spool.out")) == Int(label.ends_with("1→4"))
  }

  labels.join(", ")
}

// The reversing valves' outlets and pilots that are lit.
fn lit(tab: BrowserTab) -> Text {
  var ports = List<Text>()
  for valve in 1..=tab.count(css(".reversing")) {
    for port in ["4", "2"] {
      if tab.count(css("#reversing-{valve} .port-{port} .pipe.live")) > 0 {
        ports.push("R{valve}:{port}")
      }
    }

    for pilot in tab.texts(css("#reversing-{valve} .pilot.live")) { ports.push("R{valve}:{pilot}") }
  }

  ports.join(" ")
}

test "the bench has the reversing valves where each step leaves them" {
  tab = open_cascade("A+ B+ B- C+ C- A-")
  expect positions(tab) == "R1 1→4, R2 1→2"
  for step in 1..=6 {
    tab.click("Show step {step}")
    expect positions(tab) == ["R1 1→4, R2 1→4", "R1 1→2, R2 1→4", "R1 1→4, R2 1→2"][(step - 1) / 2]
  }

  expect tab.texts(css("#bench .name")) == ["VA", "VB", "VC"]
  expect not tab.has_text(css("body"), "Group selector")
}

test "the chain is lit as far as the live line, and only the last valve is fed by Air" {
  tab = open_cascade("A+ B+ B- C+ C- A-")
  expect lit(tab) == "R1:14 R2:2"
  tab.click("Show step 1")
  expect lit(tab) == "R1:4 R2:4"
  tab.click("Show step 3")
  expect lit(tab) == "R1:2 R2:4"
  expect [1, 2].map(valve => tab.count(css("#reversing-{valve} .supply"))) == [0, 1]
}

test "a trigger lights its pilot, and loses its air once the valve has shifted" {
  tab = open_cascade("A+ B+ B- A-")
  tab.click("Step")
  wait(100ms)
  expect lit(tab) == "R1:2 R1:14" and positions(tab) == "R1 1→2"
  wait(300ms)
  expect lit(tab) == "R1:4" and positions(tab) == "R1 1→4"
}

test "a cycle whose last strokes are in group I rests on line I" {
  tab = open_cascade("A+ A- B+ B-")
  expect positions(tab) == "R1 1→4" and tab.texts(css(".line.live")) == ["I"]
}
