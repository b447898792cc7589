import ./faults
import ./hardware { Bench, Pipe, Outlet, moves_in }
import ./notation
import ./reversing { Shift }
import ./samples { Row, grouping_from, promising_sequences, sequence_from, small_sequences }
import ./timing { first_races }

fn pipe_for(trigger: Trigger, outlet: Outlet) -> Pipe {
  rods = trigger.switches.map(switch => (switch.arrival.cylinder, switch.arrival.to))
  Pipe { line: trigger.line, rods, needs_start: trigger.needs_start, outlet }
}

fn reversing_pipe(circuit: Circuit, shift: Shift) -> Pipe {
  outlet: Outlet = if shift.to == :to_2 { :pilot_12(shift.valve) } else { :pilot_14(shift.valve) }
  pipe_for(reversing.pilot_feed(circuit, shift), outlet)
}

// The page has the model's piping, and finds air wherever the model has it.
fn expect_piped_as_modeled(circuit: Circuit) {
  sequence = circuit.sequence
  var bench = Bench(sequence, circuit.lines), pipes = List<Pipe>()
  for valve in 1..reversing.valve_count(circuit) {
    pipes.push(reversing_pipe(circuit, Shift { valve, to: :to_4 }))
  }

  for step, line in circuit.lines {
    if circuit.opens_group(step) {
      pipes.push(reversing_pipe(circuit, reversing.shift_for(circuit, line)))
    }

    for stroke in sequence.strokes_in(step) {
      pipes.push(pipe_for(circuit.pilot_feed(step), :pilot(stroke.cylinder, stroke.to)))
    }

    bench.help_to(sequence, step)
    bench.supply(line)
    for state in bench.on_the_way(moves_in(sequence, step), :any_order) {
      expect_same_air(circuit, state)
    }
  }

  expect pipes == bench.pipes
}

fn expect_same_air(circuit: Circuit, bench: Bench) {
  instant = Instant { ends: bench.rods, live_line: bench.line(), is_started: bench.is_started }
  for cylinder in 0..bench.rods.size {
    for to in End.all {
      expect (circuit.order(cylinder, to, instant) is not none)
        == bench.has_air(:pilot(cylinder, to))
    }
  }
}

fn expect_cured(grouping: Grouping) {
  bench = Bench(grouping.sequence, Circuit.cascade(grouping).lines)
  expect bench.first_wrong_step(grouping.sequence, :any_order) is none
}

fn expect_wrong_just_where_reported(sequence: Sequence) {
  reported = faults.jams(sequence).map(jam => jam.stroke.step)
    + faults.false_starts(sequence).map(false_start => false_start.step)
  bench = Bench.direct(sequence)
  expect bench.first_wrong_step(sequence, :same_time) == reported.min()
  expect (bench.first_wrong_step(sequence, :leaving_together) is none) == reported.is_empty()
  if reported.is_empty() {
    expect bench.first_wrong_step(sequence, :one_by_one) == first_races(sequence).first()?.step
  }
}

test "either circuit is piped as the model is" (first: Row, others: List<Row>) {
  sequence = sequence_from(first, others)
  expect_piped_as_modeled(Circuit.direct(sequence))
  expect_piped_as_modeled(Circuit.cascade(Grouping.propose(sequence)))
}

test "the cascade's hardware waits for Start, then runs any sequence as it is drawn" (
  first: Row,
  others: List<Row>,
) {
  expect_cured(Grouping.propose(sequence_from(first, others)))
}

test "the same goes for groups that are cut by hand" (
  first: Row,
  others: List<Row>,
  cuts: List<u8>,
) {
  expect_cured(grouping_from(sequence_from(first, others), cuts))
}

test "direct hardware goes wrong exactly when a fault is reported" (first: Row, others: List<Row>) {
  expect_wrong_just_where_reported(sequence_from(first, others))
}

test "every small sequence goes on the hardware as the page says, in either circuit" {
  for sequence in small_sequences() {
    expect_wrong_just_where_reported(sequence)
    expect_cured(Grouping.propose(sequence))
  }
}

test "every sequence that could be called sound goes wrong just where the page says" {
  set_time_limit(2m)
  for sequence in promising_sequences(each(1..=5)) { expect_wrong_just_where_reported(sequence) }
}

test "large sequences that have no jam or false start run if their rods leave together" {
  for text in [
    "A+ B+ C+ D+ E+ A- B- C- D- E-",
    "(A+ B- C+) (D+ E-) (A- B+ C-) (D- E+)",
    "(A+ B+) (A- C+) (A+ B- D+) (A- C- D-)",
  ] {
    sequence = notation.read(text)
    expect faults.jams(sequence).is_empty() and faults.false_starts(sequence).is_empty()
    expect_wrong_just_where_reported(sequence)
  }
}

// The valves that shift at each tick, if all the rods take one tick to travel.
fn run_freely(text: Str, ticks: Size) -> List<Text> {
  var bench = Bench.direct(notation.read(text)), log = List<Text>()
  bench.is_started = true
  for _ in 0..ticks {
    moves = bench.settle()
    for (rod, to) in moves { bench.rods[rod] = to }
    log.push(moves.map(((cylinder, to)) => Stroke { step: 0, cylinder, to }.name()).join(""))
  }

  log
}

test "the model stalls where the textbook says" {
  expect run_freely("A+ B+ (A- B-)", 3) == ["A+", "B+", "A−"]
  expect run_freely("A+ B+ B- A-", 2) == ["", ""]
}

test "the model sees a direct circuit go wrong if one rod arrives before another has left" {
  sequence = notation.read("(A+ B+) (A- C+) (A+ B-) (A- C-)")
  expect Bench.direct(sequence).first_wrong_step(sequence, :leaving_together) is none
  expect Bench.direct(sequence).first_wrong_step(sequence, :any_order) is not none
}
