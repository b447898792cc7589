// An apprentice's bench, written from README.md's parts and ports.
//
// It is built from the words on a sheet, and knows nothing else of the circuit. The diagram is
// only used to judge what it does.
import ./hardware { moves_in, places }
import ./sequence { End, Sequence }

// A sheet's entries, such as "a1:2 → VB:14", "VA at 1→2" and "line II". `lines` has the live line
// at rest and then in each step, and is empty for direct wiring.
pub data Paper {
  parts: List<Text>,
  rods: List<End>,
  valves: List<Text>,
  hoses: List<Text>,
  lines: List<Text>,
}

// `hoses` gives the outlet for each inlet, and `valves` the port that each 5/2 valve joins to 1.
data Rig { hoses: Map<Text, Text>, valves: Map<Text, Text>, rods: List<End?>, is_started: Bool }

fn split(text: Str, at: Str) -> (Text, Text) {
  (before, after) = text.cut_text(at)
  (before, after else panic("there is no “{at}” in “{text}”"))
}

fn is_rail(name: Str) -> Bool { name == "Air" or name.starts_with("line ") }

fn inlets_of(part: Str) -> List<Text> {
  if part.size == 1 { return ["{part} cap end", "{part} rod end"] }
  if part[0] is 'V' | 'R' { return ["{part}:1", "{part}:12", "{part}:14"] }
  if part[0] == 'S' and part != "Start" { ["{part}:1", "{part}:3"] } else { ["{part}:1"] }
}

fn outlets_of(part: Str) -> List<Text> {
  if part.size == 1 { return [] }
  if part[0] is 'V' | 'R' { ["{part}:2", "{part}:4"] } else { ["{part}:2"] }
}

// Every inlet has one hose, no outlet is left open, and there are just enough tees.
pub fn Paper.expect_complete(self) {
  ends = @hoses.map(hose => split(hose, " → "))
  parts = @parts.filter(part => not part.starts_with("on "))
  lines = Set.of(@lines).keys()
  expect ends.map(it => it.1).sorted() == (parts.flat_map(it => inlets_of(it)) + lines).sorted()

  tees = @parts.filter(part => part.starts_with("on ")).map(tee => split(tee, " ").1)
  expect ends.map(it => it.0).filter(from => from != "Air" and not lines.has(from)).sorted()
    == (parts.flat_map(it => outlets_of(it)) + tees).sorted()
}

fn Paper.rig(self) -> Rig {
  Rig {
    hoses: Map.of(@hoses.map(hose => split(hose, " → ")), ((from, to)) => (to, from)),
    valves: Map.of(@valves, valve => split(valve, " at 1→")),
    rods: @rods.map(end => some(end)),
    is_started: false,
  }
}

fn Rig.is_fed(self, inlet: Str) -> Bool {
  outlet = @hoses.get(inlet) else panic("{inlet} has no hose")
  if is_rail(outlet) { return outlet == "Air" or @is_fed(outlet) }

  (part, port) = split(outlet, ":")
  if part == "Start" { return @is_started and @is_fed("Start:1") }
  if part[0] == 'S' { return @is_fed("{part}:1") or @is_fed("{part}:3") }
  if @valves.get(part) is some(joined) { return joined == port and @is_fed("{part}:1") }

  end: End = if part[1] == '1' { :extended } else { :retracted }
  @rods[part[0] - 'a'] == end and @is_fed("{part}:1")
}

fn Rig.live_lines(self) -> List<Text> {
  @hoses.keys().filter(inlet => is_rail(inlet) and @is_fed(inlet))
}

// The rig after each shift that could come next.
fn Rig.shifts(self) -> List<Rig> {
  expect @live_lines().size == Int(@valves.has("R1"))

  var found = List<Rig>()
  for valve, joined in @valves {
    (has_12, has_14) = (@is_fed("{valve}:12"), @is_fed("{valve}:14"))
    expect not (has_12 and has_14 and valve[0] == 'R')
    port = if has_12 { "2" } else { "4" }
    if has_12 != has_14 and joined != port {
      var shifted = copy self
      shifted.valves[valve] = port
      found.push(shifted)
    }
  }

  found
}

// Lets the valves shift in every order. They have to end up the same way, whichever it is.
fn Rig.settled(self) -> Rig {
  var states: List<Rig> = [self], at = 0, ends = List<Rig>()
  while at < states.size {
    shifts = states[at].shifts()
    if shifts.is_empty() { ends.push(states[at]) }
    for next in shifts {
      if not states.any(seen => seen.valves == next.valves) { states.push(next) }
    }

    at += 1
  }

  expect ends.size == 1
  ends[0]
}

// The rods that have air behind them and room to go, and where to.
fn Rig.moves(self) -> List<(Size, End)> {
  var moves = List<(Size, End)>()
  for rod, end in @rods {
    name = Char(u8('A' + rod))
    is_sent_out = @is_fed("{name} cap end")
    expect is_sent_out != @is_fed("{name} rod end")
    to: End = if is_sent_out { :extended } else { :retracted }
    if end != to { moves.push((rod, to)) }
  }

  moves
}

// Whether no valve shifts before all these rods have arrived, wherever each has got to.
fn Rig.holds_during(self, moves: [(Size, End)]) -> Bool {
  var timings: List<List<End?>> = [@rods]
  for (rod, to) in moves {
    timings = timings.flat_map(rods => [rods[rod], none, some(to)].map(place => {
      List.filled_by(rods.size, other => if other == rod { place } else { rods[other] })
    }))
  }

  timings.all(rods => {
    moves.all(((rod, to)) => rods[rod] == to) or (Rig { ..self, rods }).shifts().is_empty()
  })
}

// Turns the air on, and then Start. It gives the first step that can go otherwise than it is drawn,
// which is step 0 if anything moves before Start. `settled` is shown the valves in each step.
pub fn Paper.first_wrong_step(self, sequence: Sequence, settled: fn(Size, List<Text>)) -> Size? {
  rest = @rig()
  expect @rods == places(sequence, 0) and rest.moves().is_empty()
  expect rest.live_lines().first() == @lines.first()
  if not rest.shifts().is_empty() { return 0 }

  var rig = Rig { ..rest, is_started: true }
  for step in 0..sequence.step_count {
    rig = rig.settled()
    moves = rig.moves()
    if moves != moves_in(sequence, step) or not rig.holds_during(moves) { return step }
    expect rig.live_lines().first() == @lines.get(step + 1)
    settled(step, rig.valves.map((valve, port) => "{valve} at 1→{port}"))
    for (rod, to) in moves { rig.rods[rod] = to }
  }

  // The next cycle will go the same way, since it begins from the same state.
  expect Rig { ..rig, is_started: false } == rest
  none
}
