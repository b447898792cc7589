import test_tabs { css, open_tab, wait }
import ../visits { enter, open_with, rods }

with test_tabs

test "each jam names the two switches that are pressed" {
  tab = open_tab("/")
  expect tab.texts(css("#verdict")) == ["2 jams when wired directly"]
  expect tab.texts(css(".fault h3"))
    == ["Step 2: valve B is told both ways", "Step 5: valve C is told both ways"]
  expect tab.texts(css(".fault p")) == [
    "a1 calls for B+, but c0 is still pressed and calls for B−.",
    "a0 calls for C−, but b1 is still pressed and calls for C+.",
  ]
}

test "Show takes the machine to a later jam, where both switches are down" {
  tab = open_tab("/")
  tab.click("Show that valve C is told both ways in step 5")
  expect rods(tab) == ["0", "70", "70"] and tab.texts(css(".roller.pressed")) == ["a0", "b1", "c1"]
  expect tab.texts(css(".caption p"))
    == ["Stalled in step 5. a0 calls for C−, but b1 is still pressed and calls for C+."]
}

test "a sound sequence has nothing to report, and the caption follows it" {
  tab = open_with("A+ B+ A- B-")
  expect tab.texts(css("#verdict")) == ["No jams. It runs as drawn."]
  expect tab.count(css(".fault")) == 0
  tab.click("Run")
  wait(2s)
  expect tab.texts(css(".caption p")) == ["Step 2. a1 starts B+. Clamp grips the part."]
}

test "switches in series are named with their partners" {
  tab = open_with("A+ B+ (A- C+) C- B-")
  expect tab.texts(css(".fault p"))[1]
    == "a0 (with c1) calls for C−, but b1 is still pressed and calls for C+."
}

test "a jam that needs Start to be on says so" {
  tab = open_with("A+ A- B+ B-")
  expect tab.texts(css(".fault.jammed p"))[0]
    == "a1 calls for A−, but b0 (with Start) is still pressed and calls for A+."
}

test "a jam that its own step would clear says so" {
  tab = open_with("A+ B+ (A- B-)")
  expect tab.texts(css(".fault p")) == [
    "b1 calls for B−, but a1 is still pressed and calls for B+.",
    "A− lets that signal go, so on a real bench B− may only be late.",
  ]
}

test "of two jams in a step, only the one that a free stroke would clear may only be late" {
  tab = open_with("(A+ B+ C+) A- B- D+ D- C-")
  expect tab.texts(css(".fault.jammed h3"))[..2]
    == ["Step 1: valve B is told both ways", "Step 1: valve C is told both ways"]
  expect tab.texts(css(".fault .muted"))
    == ["A+ lets that signal go, so on a real bench B+ may only be late."]
}

test "a stroke that has been freed may free another" {
  tab = open_with("(A+ B+ C+) C- B- A-")
  expect tab.texts(css(".fault .muted")) == [
    "B+ lets that signal go, so on a real bench A+ may only be late.",
    "C+ lets that signal go, so on a real bench B+ may only be late.",
  ]
}

test "one order of leaving is enough to free a stroke" {
  // B+ goes only if C leaves before A does.
  tab = open_with("A+ (A- B+ C+) (A+ C-) (A- B-)")
  lines = tab.texts(css(".fault .muted"))
  expect lines.has("C+ lets that signal go, so on a real bench B+ may only be late.")
  expect tab.is_visible("Step 4: valve B is told both ways")
  expect not lines.any(line => line.contains("B− may"))
}

test "a stroke that two signals oppose is freed by the last to go" {
  tab = open_with("(A+ B+ C+) B- A- A+ C- A-")
  expect tab.texts(css(".fault .muted"))[0]
    == "C+ lets the last opposing signal go, so on a real bench A+ may only be late."
}

test "a stroke that jumps its turn is reported, and drawn as a ghost" {
  tab = open_with("A+ A- B+ B-")
  expect tab.texts(css(".fault.early p"))
    == ["a0 is already pressed and nothing opposes it, so B+ won’t wait for step 3."]
  expect tab.count(css(".phantom")) == 0
  tab.click("Show that B+ jumps its turn in step 1")
  expect tab.texts(css(".phantom")) == ["B+ would go now"]
}

test "a stroke that is held as its step begins jumps its turn only if the step lets it go" {
  tab = open_with("A+ B+ A- C+ B- C-")
  tab.click("Show step 1")
  expect tab.count(css(".fault.early")) == 0 and tab.count(css(".phantom")) == 0
  enter(tab, "A+ B+ B- C+ A- C-")
  expect tab.texts(css(".fault.early p")) == [
    "b0 is already pressed and nothing opposes it once A+ sets off, so C+ won’t wait for step 4.",
  ]
  tab.click("Show that C+ jumps its turn in step 1")
  expect tab.texts(css(".phantom")) == ["C+ would go now"]
}

test "a machine that would run without Start isn't called sound, and the cascade cures it" {
  tab = open_with("A+ A- A+ A-")
  expect tab.texts(css("#verdict")) == ["No jams, but a stroke won’t wait"]
  expect tab.texts(css(".fault.early p"))
    == ["a0 is already pressed and nothing opposes it, so A+ won’t wait for Start."]
  expect tab.texts(css(".pilot.live")) == ["A+"]
  tab.click("Show that A+ jumps its turn in step 1")
  expect tab.texts(css(".phantom")) == ["A+ needs no Start"]
  tab.click("Cascade")
  expect tab.texts(css("#verdict")) == ["Early strokes cured by the cascade"]

  // Line IV holds A in, and keeps R2 reset.
  expect tab.texts(css(".valve .pilot.live")) == ["A−"]
  expect tab.texts(css(".reversing:has(.pilot.live) :is(.title, .pilot.live)")) == ["R2 1→4", "14"]
}

test "every stroke that jumps its turn in that step is reported" {
  tab = open_with("A+ A- B+ B- C+ C-")
  expect tab.texts(css(".fault.early h3"))
    == ["Step 1: B+ jumps its turn", "Step 1: C+ jumps its turn"]
}

test "a sequence that depends on timing isn't called sound, and the cascade cures it" {
  tab = open_with("(A+ B+) (A- C+) (A+ B-) (A- C-)")
  expect tab.texts(css("#verdict")) == ["No jams, but it depends on timing"]
  expect tab.texts(css(".fault h3")) == ["Step 1: A− may come too soon"]
  expect tab.texts(css(".fault p")) == ["a1′·b0 starts A− if A arrives before B has left."]
  expect tab.texts(css("[aria-label=Cascade] h2")) == ["The cure: a cascade"]
  tab.click("Divide into groups and run")
  expect tab.texts(css(".group .strokes")) == ["A+ B+", "A− C+", "A+ B−", "A− C−"]
  expect tab.texts(css("#verdict")) == ["Race cured by the cascade"]
  expect tab.count(css(".fault")) == 0
}

test "the first step that can race has a card for each cylinder that can go wrong" {
  tab = open_with("(A+ B+) (A- C+) (A+ B- D+) (A- C- D-)")
  expect tab.texts(css(".fault h3")) == ["Step 2: A+ may come too soon"]
  expect tab.texts(css(".fault p")) == ["Start·a0′·c0·d0 starts A+ if A arrives before C has left."]
  enter(tab, "(A+ B+ C+) (C- D+) (A- C+) (B- C- D-)")
  expect tab.texts(css(".fault h3"))
    == ["Step 1: B− may come too soon", "Step 1: C− may come too soon"]
  expect tab.texts(css(".fault p")) == [
    "a0·c1′ starts B− if C arrives before A has left.",
    "a0·c1′ starts C− if C arrives before A has left.",
  ]
}

test "a race's timing names the rods that keep the opposing signal off too" {
  tab = open_with("(A+ B+ C+) (A- B- D+) (A+ C-) (A- B+) (B- D-)")
  expect tab.texts(css(".fault p")) == [
    "a1′·c0 starts A− if A arrives before C has left, while B is on its way.",
    "a0′·b1′ starts B− if B arrives before A has left.",
  ]

  // If C arrived too, c1′·d0 would hold E back.
  enter(tab, "(A+ B+ C+ D+) (A- E+) (A+ B- E-) (C- E+) (C+ D-) (A- C- E-)")
  expect tab.texts(css(".fault p")) == [
    "c1′·d0 starts A− if C arrives before D has left.",
    "c1′·d0 starts C− if C arrives before D has left.",
    "a1′·b0·e0 starts E+ if A arrives before B or C has left.",
  ]
}

test "the preview of a race still follows the diagram" {
  tab = open_with("(A+ B+) (A- C+) (A+ B-) (A- C-)")
  tab.click("Show that A− may come too soon in step 1")
  tab.click("Step")
  wait(2s)
  expect rods(tab) == ["70", "70", "0"]
  expect tab.texts(css(".caption b")) == ["Step 2."]
}

test "rods may share a step without a race, and a sequence with other faults is given none" {
  tab = open_with("(A+ B+) (A- C+) (B- C-)")
  expect tab.texts(css("#verdict")) == ["No jams. It runs as drawn."]
  expect tab.count(css(".fault")) == 0 and tab.is_visible("A cascade isn’t needed")
  enter(tab, "A+ B+ B- A-")
  expect tab.texts(css(".fault h3"))
    == ["Step 1: valve A is told both ways", "Step 3: valve B is told both ways"]
  enter(tab, "A+ A- B+ B-")
  expect tab.texts(css(".fault.early h3")) == ["Step 1: B+ jumps its turn"]
}

test "with Cascade on, the verdict and the cards are for the jams alone, if there are any" {
  tab = open_with("A+ A- B+ B-")
  tab.click("Cascade")
  expect tab.texts(css("#verdict")) == ["2 jams cured by the cascade"]
  expect tab.texts(css(".fault h3")) == ["Step 2: A− is free to go", "Step 4: B− is free to go"]
  enter(tab, "A+ B+ (A- B-)")
  expect tab.texts(css("#verdict")) == ["1 jam cured by the cascade"]
  enter(tab, "A+ B+ A- B-")
  expect tab.texts(css("#verdict")) == ["No jams. It runs as drawn."]
  expect tab.is_visible("A cascade isn’t needed")
}
