// What goes wrong in a direct circuit when the rods of a step don't keep together.
//
// A step's valves shift together, and each rod may then leave and arrive at any moment. So a timing
// is told by where it has the rods at one instant, and a rod that is on its way is at neither end.
import ./circuit { Circuit }
import ./sequence { End, Sequence, Stroke }
import ./switches { Instant }

// `stroke` is set off during `step` if the rods are at `ends`. Only those in `rods` have a say in
// it.
pub data Race { step: Size, stroke: Stroke, ends: List<End?>, rods: List<Size> }

// The step's rods haven't all arrived, and the others are standing where the diagram has them.
spec fn is_midway(sequence: Sequence, step: Size, ends: [End?]) -> Bool {
  step < sequence.step_count
    and ends.size == sequence.cylinders.size
    and (every rod, end in ends {
      sequence.moves(step, rod) or end == sequence.end_before(step, rod)
    })
    and any rod, end in ends { end != sequence.end_after(step, rod) }
}

// Whether air gets to the stroke's pilot. This is worded from the diagram alone, so that it checks
// the circuit's code too.
spec fn has_air(sequence: Sequence, stroke: Stroke, ends: [End?]) -> Bool {
  sequence.has(stroke) and ends.size == sequence.cylinders.size and every rod, end in ends {
    not sequence.moves(sequence.previous_step(stroke.step), rod)
      or end == sequence.end_before(stroke.step, rod)
  }
}

// The stroke's signal shifts a valve away from where the step put it. That sets off a rod that
// should stand still, or calls back one that is due.
spec fn goes_wrong(sequence: Sequence, step: Size, stroke: Stroke, ends: [End?]) -> Bool {
  opaque
  is_midway(sequence, step, ends)
    and has_air(sequence, stroke, ends)
    and stroke.to != sequence.end_after(step, stroke.cylinder)
    and every other: Stroke {
      if other.cylinder == stroke.cylinder and other.to != stroke.to {
        not has_air(sequence, other, ends)
      }
    }
}

spec fn is_safe(sequence: Sequence, step: Size, cylinder: Size) -> Bool {
  every stroke: Stroke {
    every ends: List<End?> {
      stroke.cylinder != cylinder or not goes_wrong(sequence, step, stroke, ends)
    }
  }
}

// No timing upsets a step before this one.
spec fn is_reached(sequence: Sequence, step: Size) -> Bool {
  every earlier in 0..step {
    every cylinder in 0..sequence.cylinders.size { is_safe(sequence, earlier, cylinder) }
  }
}

// The race's timing brings it about, whatever is done by the rods that it leaves out.
spec fn is_real(sequence: Sequence, race: Race) -> Bool {
  goes_wrong(sequence, race.step, race.stroke, race.ends) and every ends: List<End?> {
    if is_midway(sequence, race.step, ends) and race.fits(ends) {
      goes_wrong(sequence, race.step, race.stroke, ends)
    }
  }
}

// The races of the first step that has any. It is for a sequence with no jam and no false start,
// since it takes each step to begin as it is drawn.
pub fn first_races(sequence: Sequence) -> List<Race> {
  claim never panics
  claim every race in result { is_real(sequence, race) and is_reached(sequence, race.step) }

  // Each cylinder that can go wrong there has one race, and no more.
  claim every race in result {
    every cylinder in 0..sequence.cylinders.size {
      is_safe(sequence, race.step, cylinder) or any other in result {
        other.step == race.step and other.stroke.cylinder == cylinder
      }
    }
  }

  claim every at in 1..result.size { result[at - 1].stroke.cylinder < result[at].stroke.cylinder }

  // If there are none, no timing shifts any valve until a step's rods have all arrived.
  claim if result.is_empty() { is_reached(sequence, sequence.step_count) }

  for step in 0..sequence.step_count {
    found = races_during(sequence, step)
    if not found.is_empty() { return found }
  }

  []
}

fn races_during(sequence: Sequence, step: Size) -> List<Race> {
  proved require step < sequence.step_count
  claim every race in result {
    race.step == step and race.stroke.cylinder < sequence.cylinders.size and is_real(sequence, race)
  }

  claim every cylinder in 0..sequence.cylinders.size {
    is_safe(sequence, step, cylinder) or any race in result { race.stroke.cylinder == cylinder }
  }

  claim every at in 1..result.size { result[at - 1].stroke.cylinder < result[at].stroke.cylinder }

  var found = List<Race>()
  for cylinder in 0..sequence.cylinders.size {
    if race_at(sequence, step, cylinder) is some(race) { found.push(race) }
  }

  found
}

fn race_at(sequence: Sequence, step: Size, cylinder: Size) -> Race? {
  proved require step < sequence.step_count and cylinder < sequence.cylinders.size
  claim if result is some(race) {
    race.step == step and race.stroke.cylinder == cylinder and is_real(sequence, race)
  } else {
    is_safe(sequence, step, cylinder)
  }

  strokes = sequence.strokes_of(cylinder)
  tried = timings(sequence, step)
  for at, ends in tried {
    invariant every done in tried[..at] {
      every stroke: Stroke {
        stroke.cylinder != cylinder or not goes_wrong(sequence, step, stroke, done)
      }
    }

    if strokes.first_where(it => would_go_wrong(sequence, step, it, ends)) is some(stroke) {
      rods = List.filled_by(ends.size, rod => Size(rod))
      race = Race { step, stroke, ends, rods }
      prove every other: List<End?> {
        if other.size == ends.size and race.fits(other) { identical(other, ends) }
      } by {
        fits_only_itself(race, other)
      }

      return with_fewer_rods(sequence, race)
    }
  }

  none
}

// Leaves out each rod that makes no difference.
fn with_fewer_rods(sequence: Sequence, race: Race) -> Race {
  proved require race.step < sequence.step_count and sequence.has(race.stroke)
  proved require is_real(sequence, race)
  claim result.step == race.step and result.stroke == race.stroke and is_real(sequence, result)

  var kept = copy race
  for rod in race.rods {
    invariant kept.step == race.step and kept.stroke == race.stroke and is_real(sequence, kept)

    fewer = Race { ..copy kept, rods: kept.rods.filter(other => other != rod) }
    is_enough = timings(sequence, race.step)
      .all(ends => not fewer.fits(ends) or would_go_wrong(sequence, race.step, race.stroke, ends))
    if is_enough { kept = fewer }
  }

  kept
}

fn Race.fits(self, ends: [End?]) -> Bool { @rods.all(rod => ends.get(rod) == @ends.get(rod)) }

proof fn fits_only_itself(race: Race, ends: List<End?>) {
  require race.rods.size == race.ends.size and every at, rod in race.rods { rod == at }
  claim if ends.size == race.ends.size and race.fits(ends) { identical(ends, race.ends) }
}

// Every way that the rods can stand during a step. Those that take the least to happen come first.
fn timings(sequence: Sequence, step: Size) -> List<List<End?>> {
  proved require step < sequence.step_count
  claim every ends: List<End?> { result.has(ends) == is_midway(sequence, step, ends) }

  var found: List<List<End?>> = [[]]
  for rod in 0..sequence.cylinders.size {
    invariant every ends: List<End?> {
      found.has(ends)
        == (ends.size == rod and every at, end in ends { way_of(sequence, step, at).has(end) })
    }

    found = each_followed_by(found, way_of(sequence, step, rod))
  }

  over = List.filled_by(sequence.cylinders.size, rod => some(sequence.end_after(step, rod)))
  found.retain(ends => ends != over)
  found.sort_by(ends => events_until(ends, over))
  found
}

// The places that a rod passes through in a step.
fn way_of(sequence: Sequence, step: Size, rod: Size) -> List<End?> {
  from = sequence.end_before(step, rod)
  if sequence.moves(step, rod) { [from, none, from.opposite()] } else { [from] }
}

fn each_followed_by(lists: [List<End?>], places: [End?]) -> List<List<End?>> {
  claim every ends: List<End?> {
    result.has(ends)
      == (ends.size > 0 and lists.has(ends[..ends.size - 1]) and places.has(ends[ends.size - 1]))
  }

  var longer = List<List<End?>>()
  for list in lists {
    for place in places { longer.push(list + [place]) }
  }

  longer
}

// How many times a rod has left or arrived, give or take those that stand still.
fn events_until(ends: [End?], over: [End?]) -> Int {
  var count = 0
  for rod, end in ends {
    if end is none { count += 1 } else if over.get(rod) == some(end) { count += 2 }
  }

  count
}

fn would_go_wrong(sequence: Sequence, step: Size, stroke: Stroke, ends: [End?]) -> Bool {
  proved require is_midway(sequence, step, ends) and sequence.has(stroke)
  claim result == goes_wrong(sequence, step, stroke, ends)

  if stroke.to == sequence.end_after(step, stroke.cylinder) { return false }
  circuit = Circuit.direct(sequence)
  instant = Instant { ends, live_line: 0, is_started: true }
  circuit.is_calling(stroke.step, instant)
    and circuit.order(stroke.cylinder, stroke.to.opposite(), instant) is none
}
