// A machine's cycle, as its stroke diagram shows it.
//
// A sequence stores where each rod is as each step begins, and the step after the last is the first
// again. A stroke is just a change from one step to the next. So there is no way to write down a
// rod that goes out twice in a row, or that finishes away from where it began.
import ./tools { Tool }

pub const max_cylinders = 5
pub const max_strokes = 4

pub table End | digit: Str | sign: Str {
  retracted   | "0"        | "−"
  extended    | "1"        | "+"
}

pub fn End.opposite(self) -> End {
  claim result != self

  if self == :retracted { :extended } else { :retracted }
}

pub data Cylinder { tool: Tool, ends: List<End> }

pub data Stroke { step: Size, cylinder: Size, to: End }

// The order of the cycle, in which strokes that share a step go by their letters.
pub spec fn comes_before(one: Stroke, other: Stroke) -> Bool {
  one.step < other.step or (one.step == other.step and one.cylinder < other.cylinder)
}

// One row of the diagram, in the form that is easy to edit. Only the order of the times matters,
// and strokes that have the same time share a step.
pub data Track { tool: Tool, home: End, times: List<Int> }

pub type Sequence { pub readonly cylinders: List<Cylinder>, pub readonly step_count: Size }
  claim 1 <= @cylinders.size <= max_cylinders and @step_count >= 2
  claim every cylinder in @cylinders { cylinder.ends.size == @step_count }
  // Each rod goes out and back once or twice, which the editing and the switches' names count on.
  claim every cylinder in @cylinders { cylinder.strokes_before(@step_count) is 2 | 4 }
  // No step is idle, so each one presses a switch that can start the next.
  claim every step in 0..@step_count {
    any cylinder in @cylinders { cylinder.moves_in(step) }
  }

// Gives none if a track doesn't have two or four strokes at rising times, or if there are no tracks
// or too many.
pub fn Sequence.of(tracks: [Track]) -> Sequence? {
  if tracks.is_empty() or tracks.size > max_cylinders { return none }
  if not tracks.all(track => track.is_well_formed()) { return none }

  times = distinct_times(tracks)
  cylinders = tracks.map(track => Cylinder {
    tool: track.tool,
    ends: times.map(time => track.end_before(time)),
  })

  checked(cylinders, times.size)
}

fn checked(take cylinders: List<Cylinder>, step_count: Size) -> Sequence? {
  proved require 1 <= cylinders.size <= max_cylinders

  if step_count < 2 or cylinders.any(cylinder => cylinder.ends.size != step_count) { return none }
  if cylinders.any(cylinder => cylinder.stroke_count() is not 2 | 4) { return none }
  for step in 0..step_count {
    if not cylinders.any(cylinder => cylinder.moves_in(step)) { return none }
  }

  Sequence { cylinders, step_count }
}

fn distinct_times(tracks: [Track]) -> List<Int> {
  var times = List<Int>()
  for time in tracks.flat_map(track => track.times).sorted() {
    if times.last() != time { times.push(time) }
  }

  times
}

fn Track.is_well_formed(self) -> Bool {
  for at in 1..@times.size {
    if @times[at - 1] >= @times[at] { return false }
  }

  2 <= @times.size <= max_strokes and @times.size % 2 == 0
}

fn Track.end_before(self, time: Int) -> End {
  if @times.count(other => other < time) % 2 == 0 { @home } else { @home.opposite() }
}

fn Cylinder.end_after(self, step: Size) -> End {
  @ends[if step + 1 < @ends.size { step + 1 } else { 0 }]
}

fn Cylinder.moves_in(self, step: Size) -> Bool {
  require step < @ends.size
  claim never panics

  @ends[step] != @end_after(step)
}

spec fn Cylinder.strokes_before(self, end: Size) -> Int {
  require end <= @ends.size

  range_list(0, end).count(step => @moves_in(step))
}

fn Cylinder.stroke_count(self) -> Size {
  claim result == @strokes_before(@ends.size)

  var count: Size = 0
  for step in 0..@ends.size {
    if @moves_in(step) { count += 1 }
  }

  count
}

pub fn Sequence.tools(self) -> List<Tool> { @cylinders.map(cylinder => cylinder.tool) }

pub fn Sequence.next_step(self, step: Size) -> Size {
  if step + 1 < @step_count { step + 1 } else { 0 }
}

pub fn Sequence.previous_step(self, step: Size) -> Size {
  if step > 0 { step - 1 } else { @step_count - 1 }
}

pub fn Sequence.home(self, cylinder: Size) -> End { @end_before(0, cylinder) }

pub fn Sequence.end_before(self, step: Size, cylinder: Size) -> End {
  @cylinders[cylinder].ends[step]
}

pub fn Sequence.end_after(self, step: Size, cylinder: Size) -> End {
  @cylinders[cylinder].end_after(step)
}

pub fn Sequence.moves(self, step: Size, cylinder: Size) -> Bool {
  require step < @step_count and cylinder < @cylinders.size
  claim never panics

  @cylinders[cylinder].moves_in(step)
}

// Whether the diagram has this stroke.
pub fn Sequence.has(self, stroke: Stroke) -> Bool {
  stroke.step < @step_count
    and stroke.cylinder < @cylinders.size
    and @moves(stroke.step, stroke.cylinder)
    and stroke.to == @end_after(stroke.step, stroke.cylinder)
}

// One cylinder's strokes, in the order that it makes them.
pub fn Sequence.strokes_of(self, cylinder: Size) -> List<Stroke> {
  require cylinder < @cylinders.size
  claim every stroke in result { @has(stroke) and stroke.cylinder == cylinder }
  claim every step in 0..@step_count {
    @moves(step, cylinder) == any stroke in result { stroke.step == step }
  }

  // Outward and return strokes alternate.
  claim every at in 1..result.size {
    result[at - 1].step < result[at].step and result[at - 1].to != result[at].to
  }

  // The first stroke leaves home, and the last one comes back to it.
  claim result.size is 2 | 4
  claim result[0].to != @home(cylinder) and result[result.size - 1].to == @home(cylinder)

  var strokes = List<Stroke>()
  for step in 0..@step_count {
    invariant every stroke in strokes { stroke.step < step }
    invariant strokes.size == @cylinders[cylinder].strokes_before(step)

    // The rod is where its latest stroke left it, and the end of the loop is the start of the
    // cycle.
    invariant (strokes.last()?.to else @home(cylinder))
      == @end_before(if step < @step_count { step } else { 0 }, cylinder)

    if @moves(step, cylinder) {
      strokes.push(Stroke { step, cylinder, to: @end_after(step, cylinder) })
    }
  }

  strokes
}

// The strokes that are made together in one step.
pub fn Sequence.strokes_in(self, step: Size) -> List<Stroke> {
  require step < @step_count
  claim not result.is_empty()
  claim every stroke in result { @has(stroke) and stroke.step == step }
  claim every cylinder in 0..@cylinders.size {
    @moves(step, cylinder) == any stroke in result { stroke.cylinder == cylinder }
  }

  claim every at in 1..result.size { comes_before(result[at - 1], result[at]) }

  var strokes = List<Stroke>()
  for cylinder in 0..@cylinders.size {
    if @moves(step, cylinder) {
      strokes.push(Stroke { step, cylinder, to: @end_after(step, cylinder) })
    }
  }

  strokes
}

// Every stroke, in the order of the cycle.
pub fn Sequence.strokes(self) -> List<Stroke> {
  claim every stroke: Stroke { result.has(stroke) == @has(stroke) }
  claim every at in 1..result.size { comes_before(result[at - 1], result[at]) }

  var strokes = List<Stroke>()
  for step in 0..@step_count { strokes.extend(@strokes_in(step)) }
  strokes
}

// The rows of the diagram, with each stroke's step as its time.
pub fn Sequence.tracks(self) -> List<Track> {
  List.filled_by(@cylinders.size, cylinder => Track {
    tool: @cylinders[cylinder].tool,
    home: @home(cylinder),
    times: @strokes_of(cylinder).map(stroke => Int(stroke.step)),
  })
}

pub fn letter(cylinder: Size) -> Text { "{Char(u8('A' + cylinder))}" }

// Such as "A+" for A's outward stroke, and "A−" for its return.
pub fn Stroke.name(self) -> Text { "{letter(@cylinder)}{@to.sign}" }

pub fn Stroke.opposite_name(self) -> Text { "{letter(@cylinder)}{@to.opposite().sign}" }
