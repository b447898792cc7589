// The stroke that is being dragged. The sequence doesn't change until it is dropped, so the columns
// stay still under the pointer, and a drag that is interrupted leaves nothing to undo.
import browser
import page
import extra/sortable/dragging
import ../changes
import ../rules/editing { Handle, Slot }
import ../rules/sequence { Sequence }
import ../work
import ./layout

// `position` is how far along the timeline the stroke is, in steps.
pub data Held { handle: Handle, position: F64 }

// `offset` is how many pixels to the right of its middle the stroke was picked up.
data Grip { handle: Handle, sequence: Sequence, offset: F64 }

var grip: Grip? = none
var position = 0.0

live drag = dragging.drag<Grip>(
  on.lift: lift(value),
  on.follow: follow(),
  on.drop: drop(),
  on.cancel: @grip = none,
)

// Undo or another tab may change the sequence in the middle of a drag, which ends the drag.
pub live held = if @grip is some(grip) and grip.sequence == work.sequence {
  some(Held { handle: grip.handle, position: @position })
} else {
  none
}

// What letting go now would make of the sequence.
pub live outcome = @held.map(held => editing.move(work.sequence, held.handle, held.slot()))

pub fn Held.slot(self) -> Slot { layout.slot_near(@position) }

pub fn press(handle: Handle, event: PointerEvent) {
  offset = event.x - event.width / 2.0
  @drag.begin(Grip { handle, sequence: work.sequence, offset }, event.handle, on_handle: true)
}

pub fn abandon() {
  @drag.stop()
  @grip = none
}

fn lift(lifted: Grip) {
  @grip = lifted
  follow()
}

fn follow() {
  handle = @held?.handle else return
  offset = @grip?.offset else return
  plot = page.rect("#plot") else return
  (first, last) = editing.reach(work.sequence, handle)
  pointed = layout.position_at(work.sequence, (@drag.pointer.x - offset - plot.x) / plot.width)
  @position = pointed.clamp(layout.position_of(first), layout.position_of(last))
}

fn drop() {
  if @held is some(held) { changes.move(held.handle, held.slot()) }
  @grip = none
}

// A long diagram scrolls while a stroke is held near its edge.
task scroll_along {
  run while @held is not none

  var last_frame = await Window.next_frame()
  loop {
    now = await Window.next_frame()
    @drag.scroll_near_edges(document.element("div#timeline"), now - last_frame)
    last_frame = now
    follow()
  }
}
