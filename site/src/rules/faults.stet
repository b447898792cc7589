// What goes wrong when a sequence is wired directly.
import ./circuit { Circuit }
import ./sequence { End, Sequence, Stroke, comes_before }
import ./switches { Instant, Switch, is_fitted, names_differ }

part proofs/faults

// `calling` asks for `stroke`, while `holding` still asks for `opponent`.
pub data Jam { stroke: Stroke, opponent: Stroke, calling: Switch, holding: Switch }

// `stroke` would set off during `step`, which isn't its turn.
pub data FalseStart { step: Size, stroke: Stroke }

// Whether the switch is part of the stroke's trigger.
spec fn starts(sequence: Sequence, switch: Switch, stroke: Stroke) -> Bool {
  is_fitted(sequence, switch) and sequence.next_step(switch.arrival.step) == stroke.step
}

spec fn is_pressed_at(sequence: Sequence, switch: Switch, step: Size) -> Bool {
  sequence.end_before(step, switch.arrival.cylinder) == switch.arrival.to
}

// When `stroke` is due, every switch that starts an opposite stroke of its cylinder is pressed.
// This is worded from the diagram alone, so that it checks the circuit's code too.
spec fn is_opposed_by(sequence: Sequence, stroke: Stroke, opponent: Stroke) -> Bool {
  sequence.has(stroke)
    and sequence.has(opponent)
    and stroke.cylinder == opponent.cylinder
    and stroke.to != opponent.to
    and every cylinder in 0..sequence.cylinders.size {
      not sequence.moves(sequence.previous_step(opponent.step), cylinder)
        or sequence.end_before(stroke.step, cylinder)
          == sequence.end_before(opponent.step, cylinder)
    }
}

// Two switches with different names are pressed at once, and send one valve opposite ways.
spec fn is_real(sequence: Sequence, jam: Jam) -> Bool {
  is_opposed_by(sequence, jam.stroke, jam.opponent)
    and jam.calling.arrival != jam.holding.arrival
    and jam.calling.name() != jam.holding.name()
    and starts(sequence, jam.calling, jam.stroke)
    and starts(sequence, jam.holding, jam.opponent)
    and is_pressed_at(sequence, jam.calling, jam.stroke.step)
    and is_pressed_at(sequence, jam.holding, jam.stroke.step)
}

fn jam_at(sequence: Sequence, stroke: Stroke) -> Jam? {
  proved require sequence.has(stroke)
  claim if result is some(jam) { jam.stroke == stroke and is_real(sequence, jam) }
  claim if result is none {
    every other: Stroke { not is_opposed_by(sequence, stroke, other) }
  }

  circuit = Circuit.direct(sequence)
  opponent = try circuit.opponent(stroke)
  calling = circuit.trigger(stroke.step).switches[0]
  holding = circuit.trigger(opponent.step).switches[0]
  proof names_differ(sequence, calling, holding)
  Jam { stroke, opponent, calling, holding }
}

// Every jam, in the order of the cycle. The machine stalls at the first, and the others are where
// it would stall if it were helped that far.
pub fn jams(sequence: Sequence) -> List<Jam> {
  claim never panics
  claim every jam in result { is_real(sequence, jam) }

  // No jam is missed.
  claim every stroke: Stroke {
    every other: Stroke {
      if is_opposed_by(sequence, stroke, other) {
        any jam in result { jam.stroke == stroke }
      }
    }
  }

  // They are in the order of the cycle, and none is counted twice.
  claim every at in 1..result.size { comes_before(result[at - 1].stroke, result[at].stroke) }

  var found = List<Jam>()
  strokes = sequence.strokes()
  for at, stroke in strokes {
    invariant every done in strokes[..at] {
      (any jam in found { jam.stroke == done })
        or every other: Stroke { not is_opposed_by(sequence, done, other) }
    }

    invariant if not found.is_empty() and at < strokes.size {
      comes_before(found[found.size - 1].stroke, strokes[at])
    }

    if jam_at(sequence, stroke) is some(jam) { found.push(jam) }
  }

  found
}

// The jams that stall the machine in this step.
pub fn jams_in(sequence: Sequence, step: Size) -> List<Jam> {
  require step < sequence.step_count
  claim never panics
  claim every jam: Jam {
    result.has(jam) == (jams(sequence).has(jam) and jam.stroke.step == step)
  }

  // The preview stalls in a step just if a jam is reported there.
  claim result.is_empty() == not Circuit.direct(sequence).is_jammed(step)

  proof jammed_is_stalled(sequence, step)
  jams(sequence).filter(jam => jam.stroke.step == step)
}

// A step's rods may be waiting for Start, or be due to leave their switches, or have left them.
// In a jammed step, some may have left while the others wait.
pub type Phase = at_rest | due | travelling | some_gone(cylinders: List<Size>)

// Whether air gets to the stroke's pilot. Like `is_opposed_by`, this is worded from the diagram.
spec fn has_air(sequence: Sequence, stroke: Stroke, step: Size, phase: Phase) -> Bool {
  sequence.has(stroke)
    and (phase != :at_rest or stroke.step != 0)
    and every cylinder in 0..sequence.cylinders.size {
      not sequence.moves(sequence.previous_step(stroke.step), cylinder)
        or (sequence.end_before(step, cylinder) == sequence.end_before(stroke.step, cylinder)
          and not (phase == :travelling and sequence.moves(step, cylinder))
          and not (phase is :some_gone(gone) and gone.has(cylinder)))
    }
}

// The stroke's pilot has air and the other pilot has none, so the rod leaves the end that it is at.
spec fn sets_off(sequence: Sequence, stroke: Stroke, step: Size, phase: Phase) -> Bool {
  opaque
  has_air(sequence, stroke, step, phase)
    and stroke.to != sequence.end_before(step, stroke.cylinder)
    and every other: Stroke {
      if other.cylinder == stroke.cylinder and other.to != stroke.to {
        not has_air(sequence, other, step, phase)
      }
    }
}

// The stroke sets off before Start, or in a step that has its rod standing still.
spec fn jumps_its_turn(sequence: Sequence, stroke: Stroke, step: Size) -> Bool {
  sequence.has(stroke)
    and if sequence.moves(step, stroke.cylinder) {
      step == 0 and sets_off(sequence, stroke, step, :at_rest)
    } else {
      sets_off(sequence, stroke, step, :due)
        or (not stalls(sequence, step) and sets_off(sequence, stroke, step, :travelling))
    }
}

spec fn stalls(sequence: Sequence, step: Size) -> Bool {
  any stroke: Stroke {
    any other: Stroke {
      stroke.step == step and is_opposed_by(sequence, stroke, other)
    }
  }
}

// No step before this one stalls, or has a stroke that jumps its turn.
spec fn is_reached(sequence: Sequence, step: Size) -> Bool {
  every earlier in 0..step {
    not stalls(sequence, earlier)
      and every stroke: Stroke { not jumps_its_turn(sequence, stroke, earlier) }
  }
}

fn false_starts_during(sequence: Sequence, step: Size) -> List<FalseStart> {
  proved require step < sequence.step_count
  claim every it in result {
    it.step == step and jumps_its_turn(sequence, it.stroke, step)
  }

  claim every stroke: Stroke {
    if jumps_its_turn(sequence, stroke, step) {
      any it in result { it.stroke.cylinder == stroke.cylinder }
    }
  }

  var found = List<FalseStart>()
  for cylinder in 0..sequence.cylinders.size {
    invariant every stroke: Stroke {
      if stroke.cylinder < cylinder and jumps_its_turn(sequence, stroke, step) {
        any it in found { it.stroke.cylinder == stroke.cylinder }
      }
    }

    if false_start_at(sequence, step, cylinder) is some(stroke) {
      found.push(FalseStart { step, stroke })
    }
  }

  found
}

fn false_start_at(sequence: Sequence, step: Size, cylinder: Size) -> Stroke? {
  proved require step < sequence.step_count and cylinder < sequence.cylinders.size
  claim if result is some(stroke) {
    stroke.cylinder == cylinder and jumps_its_turn(sequence, stroke, step)
  }

  claim if result is none {
    every stroke: Stroke {
      stroke.cylinder != cylinder or not jumps_its_turn(sequence, stroke, step)
    }
  }

  proof jammed_is_stalled(sequence, step)
  proof unopposed_sets_off(sequence, step, cylinder, :due)
  proof unopposed_sets_off(sequence, step, cylinder, :travelling)
  proof unopposed_sets_off(sequence, 0, cylinder, :at_rest)
  Circuit.direct(sequence).early_stroke(step, cylinder)
}

// The first strokes to set off out of turn, if any do before the machine has passed a jam. Later
// ones aren't worth reporting, since a real machine has left the diagram by then.
pub fn false_starts(sequence: Sequence) -> List<FalseStart> {
  claim never panics
  claim every it in result {
    it.step < sequence.step_count
      and is_reached(sequence, it.step)
      and jumps_its_turn(sequence, it.stroke, it.step)
  }

  // None is missed in a step that the machine gets to.
  claim every step in 0..sequence.step_count {
    every stroke: Stroke {
      if is_reached(sequence, step) and jumps_its_turn(sequence, stroke, step) {
        any it in result { it.step == step and it.stroke.cylinder == stroke.cylinder }
      }
    }
  }

  circuit = Circuit.direct(sequence)
  for step in 0..sequence.step_count {
    invariant is_reached(sequence, step)

    proof jammed_is_stalled(sequence, step)
    found = false_starts_during(sequence, step)
    if not found.is_empty() or circuit.is_jammed(step) { return found }
  }

  []
}

// What the page means by "It runs as drawn", while a step's rods keep together. `first_races` says
// the rest.
pub proof fn runs_as_drawn(sequence: Sequence, stroke: Stroke, step: Size) {
  require jams(sequence).is_empty() and false_starts(sequence).is_empty()
  require sequence.has(stroke) and step < sequence.step_count

  // Nothing moves before Start, and each stroke sets off when it is due.
  claim not sets_off(sequence, stroke, 0, :at_rest)
  claim sets_off(sequence, stroke, stroke.step, :due)

  // No rod leaves that should stand still, and none is called back on its way.
  claim if not sequence.moves(step, stroke.cylinder) {
    not sets_off(sequence, stroke, step, :due) and not sets_off(sequence, stroke, step, :travelling)
  }

  claim if sequence.moves(step, stroke.cylinder) and has_air(sequence, stroke, step, :travelling) {
    stroke.to == sequence.end_after(step, stroke.cylinder)
  }

  all_are_reached(sequence, sequence.step_count)
  prove not stalls(sequence, step) and not stalls(sequence, stroke.step)
  prove not is_opposed_by(
    sequence,
    Stroke { step, cylinder: stroke.cylinder, to: stroke.to.opposite() },
    stroke,
  )
}

// With just these rods gone, the cylinder's valve has air on the right pilot and none on the other.
spec fn shifts(sequence: Sequence, step: Size, cylinder: Size, gone: [Size]) -> Bool {
  opaque
  any stroke: Stroke {
    stroke.cylinder == cylinder and sets_off(sequence, stroke, step, :some_gone(gone))
  }
}

// The rod is due and still there, and its valve shifted at some point while the others were
// leaving.
spec fn may_leave(sequence: Sequence, step: Size, cylinder: Size, order: [Size]) -> Bool {
  opaque
  step < sequence.step_count
    and cylinder < sequence.cylinders.size
    and sequence.moves(step, cylinder)
    and not order.has(cylinder)
    and any count in 0..=order.size { shifts(sequence, step, cylinder, order[..count]) }
}

spec fn may_leave_in(sequence: Sequence, step: Size, order: [Size]) -> Bool {
  last = order.last() else return true
  earlier = order[..order.size - 1]
  may_leave_in(sequence, step, earlier) and may_leave(sequence, step, last, earlier)
}

// Rods of the stroke's step can leave in this order, and that lets its valve shift.
spec fn frees(sequence: Sequence, order: [Size], stroke: Stroke) -> Bool {
  may_leave_in(sequence, stroke.step, order)
    and shifts(sequence, stroke.step, stroke.cylinder, order)
}

// Finds the stroke of the jam's step whose leaving would finally free the jammed one on a real
// bench.
pub fn release_of(sequence: Sequence, jam: Jam) -> Stroke? {
  require sequence.has(jam.stroke)
  claim never panics
  claim if result is some(partner) {
    sequence.has(partner) and partner.step == jam.stroke.step and any order: List<Size> {
      is_soonest_to_free(sequence, order, jam.stroke) and order.last() == partner.cylinder
    }
  }

  claim if result is none and is_real(sequence, jam) {
    every order: List<Size> { not frees(sequence, order, jam.stroke) }
  }

  Stroke { step, .. } = jam.stroke
  cylinder = try freeing_order(sequence, jam.stroke)?.last()
  Stroke { step, cylinder, to: sequence.end_after(step, cylinder) }
}

// No order with fewer rods would do, so the valve doesn't shift until the last of these has left.
spec fn is_soonest_to_free(sequence: Sequence, order: [Size], stroke: Stroke) -> Bool {
  frees(sequence, order, stroke) and every other: List<Size> {
    other.size >= order.size or not frees(sequence, other, stroke)
  }
}

// The order matters, since a rod that leaves may also let go of a signal that another one needs.
fn freeing_order(sequence: Sequence, stroke: Stroke) -> List<Size>? {
  proved require sequence.has(stroke)
  claim if result is some(order) {
    is_soonest_to_free(sequence, order, stroke)
  } else {
    every order: List<Size> { not frees(sequence, order, stroke) }
  }

  var orders: List<List<Size>> = [[]]
  spec var count = 0
  while not orders.is_empty() {
    invariant every order: List<Size> {
      orders.has(order) == (order.size == count and may_leave_in(sequence, stroke.step, order))
    }

    invariant every order: List<Size> { order.size >= count or not frees(sequence, order, stroke) }

    for order in orders {
      if would_shift(sequence, stroke.step, stroke.cylinder, order) { return order }
    }

    orders = one_rod_more(sequence, stroke.step, orders)
    spec count += 1
  }

  prove every order: List<Size> {
    order.size < count or not may_leave_in(sequence, stroke.step, order)
  } by {
    if order.size >= count { may_stop_short(sequence, stroke.step, order, count) }
  }

  none
}

fn one_rod_more(sequence: Sequence, step: Size, orders: [List<Size>]) -> List<List<Size>> {
  proved require step < sequence.step_count
  claim every order: List<Size> {
    result.has(order)
      == (order.last() is some(last)
        and orders.has(order[..order.size - 1])
        and may_leave(sequence, step, last, order[..order.size - 1]))
  }

  var longer = List<List<Size>>()
  for order in orders {
    for cylinder in 0..sequence.cylinders.size {
      if could_leave(sequence, step, cylinder, order) { longer.push(order + [cylinder]) }
    }
  }

  longer
}

fn could_leave(sequence: Sequence, step: Size, cylinder: Size, order: [Size]) -> Bool {
  proved require step < sequence.step_count and cylinder < sequence.cylinders.size
  claim result == may_leave(sequence, step, cylinder, order)

  if not sequence.moves(step, cylinder) or order.has(cylinder) { return false }
  for count in 0..=order.size {
    if would_shift(sequence, step, cylinder, order[..count]) { return true }
  }

  false
}

fn would_shift(sequence: Sequence, step: Size, cylinder: Size, gone: [Size]) -> Bool {
  proved require step < sequence.step_count and cylinder < sequence.cylinders.size
  claim result == shifts(sequence, step, cylinder, gone)

  circuit = Circuit.direct(sequence)
  away = sequence.end_before(step, cylinder).opposite()
  proof unopposed_sets_off(sequence, step, cylinder, :some_gone(gone))
  circuit.unopposed_order(cylinder, away, circuit.instant_without(step, gone)) is not none
}
