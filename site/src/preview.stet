// Running the machine.
import ./rules/circuit { Circuit }
import ./rules/faults
import ./rules/playhead { Playhead }
import ./wiring
import ./work

pub table Speed | label: Str | factor: F64 {
  slow          | "Slow"     | 0.4
  normal        | "Normal"   | 1.0
  fast          | "Fast"     | 2.5
}

type Motion = paused | running | finishing_step

// `pointed_out` is the cylinder of the fault that is being shown.
data Run { circuit: Circuit, playhead: Playhead, motion: Motion, pointed_out: Size? }

var latest: Run? = none
pub var speed = Speed.normal

// A run belongs to the circuit that it began on, so any edit puts the machine back at rest.
live run = if @latest?.circuit == wiring.circuit { @latest } else { none }

pub live playhead = @run?.playhead else Playhead {}

// The playhead changes at every frame, and these only now and then. Most views read just these, so
// that little is redrawn while a rod travels.
pub live due_step = if @playhead.is_started { some(@playhead.step) } else { none }

pub live valves = List.filled_by(
  work.sequence.cylinders.size,
  cylinder => @playhead.valve(wiring.circuit, cylinder),
)

pub live instant = @playhead.instant(wiring.circuit)
pub live is_stalled = @playhead.is_stalled(wiring.circuit)

pub live stall = if @is_stalled and @due_step is some(step) {
  faults.jams_in(work.sequence, step)
} else {
  []
}

// The cylinder to show if there isn't room for them all.
pub live watched = @run?.pointed_out
  else @stall.first()?.stroke.cylinder
  else work.sequence.strokes_in(@due_step else 0)[0].cylinder

pub live is_moving = (@run?.motion else :paused) != :paused and not @is_stalled

pub fn set_speed(chosen: Speed) { @speed = chosen }

pub fn reset() { @latest = none }

// A machine that has stalled can't go on, so it starts again from rest.
pub fn play_or_pause() {
  if @is_stalled { return set(Playhead {}, :running) }
  set(@playhead, if @is_moving { :paused } else { :running })
}

pub fn run_cascade() {
  wiring.choose(:cascade)
  set(Playhead {}, :running)
}

pub fn step() { set(@playhead, :finishing_step) }

pub fn show_step(shown: Size, pointed_out: Size? = none) {
  set(Playhead.at(shown), :paused, pointed_out: pointed_out)
}

fn set(place: Playhead, motion: Motion, pointed_out: Size? = none) {
  @latest = Run { circuit: wiring.circuit, playhead: place, motion, pointed_out }
}

fn advance(ms: u16) {
  before = @run else return
  after = before.playhead.after(before.circuit, ms)
  is_done = before.motion == :finishing_step and after.step != before.playhead.step
  set(after, if is_done { :paused } else { before.motion })
}

task animate {
  run while @is_moving

  var last_frame = await Window.next_frame()
  loop {
    now = await Window.next_frame()

    // A hidden tab gets no frames, so the gap is limited. On a very fast screen it could round
    // to 0.
    advance(u16(((now - last_frame) * @speed.factor).to_int_clamped(1, 250)))
    last_frame = now
  }
}

// Without this, undoing an edit would bring back the run that the edit stopped. The exercise
// only sets a cascade's run aside.
task forget_old_run {
  run while @latest is not none and @run is none and not wiring.is_practicing

  reset()
}
