import ./faults
import ./notation
import ./samples { Row, sequence_from }

// A plain model of the hardware. It is given the piping and where the rods begin, and it has no
// idea which step comes next. Each tick gives the strokes that were made, or none if nothing could
// move.
fn run_freely(circuit: Circuit, ticks: Size) -> List<Text> {
  sequence = circuit.sequence
  var now = Instant {
    ends: sequence.cylinders.map(cylinder => some(cylinder.ends[0])),
    live_line: circuit.lines[sequence.step_count - 1],
    is_started: true,
  }

  var log = List<Text>()
  for _ in 0..ticks {
    now.live_line = selected_line(circuit, now)
    pilots = sequence.strokes().filter(stroke => circuit.pilot_feed(stroke.step).is_live(now))
    var made = List<Text>()
    for cylinder in 0..sequence.cylinders.size {
      orders = pilots.filter(stroke => stroke.cylinder == cylinder)
      order = orders.first() else continue
      if orders.all(other => other.to == order.to) and now.ends[cylinder] != order.to {
        now.ends[cylinder] = order.to
        made.push(order.name())
      }
    }

    log.push(made.join(""))
  }

  log
}

fn selected_line(circuit: Circuit, now: Instant) -> Size {
  for step, line in circuit.lines {
    if circuit.opens_group(step) and circuit.trigger(step).is_live(now) { return line }
  }

  now.live_line
}

fn runs_as_drawn(circuit: Circuit) -> Bool {
  count = circuit.sequence.step_count
  drawn = List.filled_by(2 * count, tick => {
    circuit.sequence.strokes_in(tick % count).map(stroke => stroke.name()).join("")
  })

  run_freely(circuit, 2 * count) == drawn
}

test "the cascade's hardware runs any sequence as it is drawn" (first: Row, others: List<Row>) {
  expect runs_as_drawn(Circuit.cascade(Grouping.propose(sequence_from(first, others))))
}

test "the same goes for groups that are cut by hand" (
  first: Row,
  others: List<Row>,
  cuts: List<u8>,
) {
  sequence = sequence_from(first, others)
  steps = Set<Size>.of(cuts.map(cut => Size(Int(cut) % sequence.step_count)))
  expect runs_as_drawn(Circuit.cascade(Grouping.with_cuts(sequence, steps)))
}

test "direct hardware goes wrong exactly when a fault is reported" (first: Row, others: List<Row>) {
  sequence = sequence_from(first, others)
  is_clear = faults.jams(sequence).is_empty() and faults.false_starts(sequence).is_empty()
  expect runs_as_drawn(Circuit.direct(sequence)) == is_clear
}

test "the model stalls where the textbook says" {
  expect run_freely(Circuit.direct(notation.read("A+ B+ (A- B-)")), 3) == ["A+", "B+", "A−"]
  expect run_freely(Circuit.direct(notation.read("A+ B+ B- A-")), 2) == ["", ""]
}
