import test_tabs { BrowserTab, css, wait }
import ../rules/hardware { Bench, moves_in }
import ../rules/notation
import ../rules/sequence { letter }
import ../visits { open_with }

with test_tabs

fn caption(tab: BrowserTab) -> Text { tab.texts(css(".caption p")).join("") }

test "a stall names its two switches when its stroke isn't the first of the step" {
  tab = open_with("A+ B+ (A- B-)")
  tab.set_frame_rate(10)
  tab.click("Run")
  wait(5s)
  expect caption(tab)
    == "Stalled in step 3. b1 calls for B−, but a1 is still pressed and calls for B+."
  expect tab.texts(css(".valve.jammed .pilot.live")) == ["B−", "B+"]
}

test "a stall names every jam of its step, and none of another" {
  tab = open_with("(A+ B+ C+) A- B- C-")
  tab.click("Show step 1")
  expect caption(tab)
    == "Stalled in step 1."
      + " c0 (with Start) calls for B+, but a0 is still pressed and calls for B−."
      + " c0 (with Start) calls for C+, but b0 is still pressed and calls for C−."
}

test "the bench stalls where the hardware would, and names switches that it draws as pressed" {
  text =
    each("A+ B+ (A- C+) C- D+ (B- D-) E+ E-", "A- B+ A+ (A- B- C+) (A+ C-)", "A+ B+ B- B+ B- A-")
  tab = open_with(text)
  sequence = notation.read(text)
  var bench = Bench.direct(sequence)
  for step in 0..sequence.step_count {
    bench.help_to(sequence, step)
    stuck = moves_in(sequence, step).filter(((rod, _)) => bench.is_told_both_ways(rod))
    tab.click("Show step {step + 1}")
    expect caption(tab).starts_with("Stalled") == not stuck.is_empty()
    expect tab.count(css(".valve.jammed")) == stuck.size
    if stuck.is_empty() { continue }

    for rod, end in bench.valves {
      expect tab.count(css("#valve-{rod} .spool.out")) == Int(end == :extended)
    }

    sentences = caption(tab).split_text(". ").list()[1..]
    pressed = tab.texts(css(".roller.pressed"))
    expect sentences.size == stuck.size
    for at, sentence in sentences {
      (rod, to) = stuck[at]
      calling = sentence.cut(' ').0
      holding = (sentence.cut_text(", but ").1 else "").cut(' ').0
      expect sentence.contains("calls for {letter(rod)}{to.sign}, but")
      expect calling != holding and pressed.has(calling) and pressed.has(holding)
    }
  }
}

test "a step that ends at a jam stalls there, and doesn't say that the jammed stroke starts" {
  tab = open_with("A+ B+ C+ A- C- B-")
  tab.click("Step")
  wait(3s)
  expect tab.texts(css("#valve-1 .pilot.live")) == ["B−", "B+"]
  expect caption(tab)
    == "Stalled in step 2. a1 calls for B+, but c0 is still pressed and calls for B−."
}

test "a step that opens a group names the valve that its trigger shifts, and no other step does" {
  (text, named) = each(
    ("A+ B+ B- A-", "R1 to 1→4,,R1 to 1→2,"),
    ("A+ B+ B- C+ C- A-", "R2 to 1→4,,R1 to 1→2,,R2 to 1→2,"),
    ("A+ A- B+ B-", ",R1 to 1→2,,R1 to 1→4"),
  )
  tab = open_with(text)
  tab.click("Cascade")
  for step, shift in named.split(',').list() {
    tab.click("Show step {step + 1}")
    expect (caption(tab).cut_text(" shifts ").1 else "").cut('.').0 == shift
  }
}
