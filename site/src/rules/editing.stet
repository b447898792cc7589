// The changes that can be made to a stroke diagram. Each gives a new sequence.
import ./sequence { Sequence, Track, max_cylinders, max_strokes }
import ./tools { Tool }

// Names a stroke in a way that outlasts moving it: the nth stroke of a cylinder, counting from 0.
pub data Handle { cylinder: Size, nth: Size }

// Somewhere to drop a stroke, counted in half steps. An odd slot is inside a step, which the stroke
// joins. An even slot is the border between two steps, where the stroke gets a step of its own.
pub type Slot = Int

pub fn slot_in(step: Int) -> Slot { 2 * step + 1 }

pub fn slot_of(sequence: Sequence, handle: Handle) -> Slot {
  slot_in(sequence.strokes_of(handle.cylinder)[handle.nth].step)
}

// The first and last slots that a stroke can go to without meeting another of its own cylinder.
pub fn reach(sequence: Sequence, handle: Handle) -> (Slot, Slot) {
  strokes = sequence.strokes_of(handle.cylinder)
  first = if handle.nth == 0 { 0 } else { slot_in(strokes[handle.nth - 1].step) + 1 }
  next_step = strokes.get(handle.nth + 1)?.step else sequence.step_count
  (first, slot_in(next_step) - 1)
}

// As near to the slot as the stroke can reach.
pub fn landing(sequence: Sequence, handle: Handle, slot: Slot) -> Slot {
  (first, last) = reach(sequence, handle)
  slot.clamp(first, last)
}

// Moves a stroke to where it lands. A step that it leaves empty closes up.
pub fn move(sequence: Sequence, handle: Handle, slot: Slot) -> Sequence {
  time = landing(sequence, handle, slot)
  rebuild(sequence, tracks => tracks[handle.cylinder].times[handle.nth] = time)
}

// The slot for the smallest move that changes anything, which is earlier for -1 and later for 1.
pub fn nudge(sequence: Sequence, handle: Handle, direction: Int) -> Slot {
  next = slot_of(sequence, handle) + direction
  if move(sequence, handle, next) != sequence { next } else { next + direction }
}

pub fn can_add_cylinder(sequence: Sequence) -> Bool { sequence.cylinders.size < max_cylinders }

pub fn can_remove_cylinder(sequence: Sequence) -> Bool { sequence.cylinders.size > 1 }

// The new cylinder goes out and back at the end of the cycle.
pub fn add_cylinder(sequence: Sequence) -> Sequence {
  if not can_add_cylinder(sequence) { return sequence }
  tool = Tool.first_unused(sequence.tools())
  last = slot_in(sequence.step_count)
  rebuild(sequence, tracks => tracks.push(Track {
    tool,
    home: :retracted,
    times: [last, last + 1],
  }))
}

pub fn remove_cylinder(sequence: Sequence, cylinder: Size) -> Sequence {
  if not can_remove_cylinder(sequence) { return sequence }
  rebuild(sequence, tracks => _ = tracks.remove(cylinder))
}

pub fn set_tool(sequence: Sequence, cylinder: Size, tool: Tool) -> Sequence {
  rebuild(sequence, tracks => tracks[cylinder].tool = tool)
}

// Makes the rod begin at its other end, which turns each of its strokes round.
pub fn flip(sequence: Sequence, cylinder: Size) -> Sequence {
  rebuild(sequence, tracks => tracks[cylinder].home = tracks[cylinder].home.opposite())
}

pub fn goes_twice(sequence: Sequence, cylinder: Size) -> Bool {
  sequence.strokes_of(cylinder).size == max_strokes
}

// Adds a second pair of strokes straight after the first, or takes the second pair away.
pub fn toggle_repeat(sequence: Sequence, cylinder: Size) -> Sequence {
  if goes_twice(sequence, cylinder) {
    return rebuild(sequence, tracks => tracks[cylinder].times.truncate(2))
  }

  rebuild(sequence, tracks => {
    // Doubling the times leaves room for two strokes after each step.
    for edit track in tracks { track.times = track.times.map(time => 2 * time) }
    returned = tracks[cylinder].times[1]
    tracks[cylinder].times.extend([returned + 1, returned + 2])
  })
}

// Lets `change` edit the tracks, with their times counted in slots.
fn rebuild(sequence: Sequence, change: fn(edit List<Track>)) -> Sequence {
  var tracks = sequence.tracks()
  for edit track in tracks { track.times = track.times.map(slot_in) }
  change(edit tracks)
  Sequence.of(tracks) else panic("an edit left a track ill-formed")
}
