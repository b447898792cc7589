// Each rod's line, and a handle on each of its strokes.
import page
import ../changes
import ../diagnosis
import ../rules/editing { Handle }
import ../rules/sequence { Sequence, Stroke }
import ../wiring
import ../work
import ./hand { Held }
import ./layout { middle, percent_at, percent_wide, row_height }

pub view Strokes(sequence: Sequence) {
  if hand.held is some(held) { <Target sequence={sequence} held={held}/> }
  <svg
    viewBox="0 0 100 {sequence.cylinders.size * row_height}"
    preserveAspectRatio="none"
    aria-hidden="true"
  >
    for cylinder in 0..sequence.cylinders.size {
      <path
        class="trace cylinder-{cylinder}"
        class.held={hand.held?.handle.cylinder == cylinder}
        d={trace(sequence, cylinder, hand.held)}
      />
    }
  </svg>
  for cylinder in 0..sequence.cylinders.size {
    for nth, stroke in sequence.strokes_of(cylinder) key nth {
      <StrokeHandle sequence={sequence} stroke={stroke} handle={Handle { cylinder, nth }}/>
    }
  }
}

fn trace(sequence: Sequence, cylinder: Size, held: Held?) -> Text {
  var spans = layout.spans_of(sequence, cylinder)
  if held is some(it) and it.handle.cylinder == cylinder {
    layout.slide(edit spans, it.handle.nth, it.position)
  }

  layout.trace(sequence, cylinder, spans)
}

// Marks the step or the border where the held stroke would land.
view Target(sequence: Sequence, held: Held) {
  live is_shared = held.slot() % 2 == 1

  <div
    class="target cylinder-{held.handle.cylinder}"
    class.shared={@is_shared}
    style.left="{percent_at(sequence, layout.position_of(held.slot()))}%"
    style.width="{if @is_shared { percent_wide(sequence, 1.0) } else { 0.0 }}%"
  ></div>
}

// Scrolls a long diagram just far enough to show the step. The stroke itself can't be measured,
// since it is still gliding there.
action scroll_to_step(step: Size) {
  restart if running

  await next_draw()
  window = page.rect("#timeline") else return
  plot = page.rect("#plot") else return
  from = plot.width * percent_at(work.sequence, F64(step)) / 100.0
  to = plot.width * percent_at(work.sequence, F64(step + 1)) / 100.0
  left = min(max(window.x - plot.x, to - window.width), from)
  Window.scroll("timeline", left.to_int_clamped(0, 9999), 0)
}

view StrokeHandle(sequence: Sequence, stroke: Stroke, handle: Handle) {
  live held_at = if hand.held?.handle == handle { hand.held?.position } else { none }

  fn nudge(direction: Int, event: KeyEvent) {
    // These are the browser's shortcuts, such as Alt+Left for Back.
    if event.alt or event.ctrl or event.meta { return }

    event.prevent_default()
    changes.move(handle, editing.nudge(work.sequence, handle, direction))
    scroll_to_step(work.sequence.strokes_of(handle.cylinder)[handle.nth].step)
  }

  <button
    class="stroke cylinder-{stroke.cylinder}"
    class.held={@held_at is not none}
    class.jammed={wiring.shown == :direct and diagnosis.jams.any(jam => jam.stroke == stroke)}
    aria-label="{stroke.name()} in step {stroke.step + 1}"
    aria-describedby="drag-hint"
    style.left="{percent_at(sequence, @held_at else (F64(stroke.step) + 0.5))}%"
    style.top="{middle(stroke.cylinder)}px"
    on.pointerdown={hand.press(handle, event)}
    on.keydown.left={nudge(-1, event)}
    on.keydown.right={nudge(1, event)}
  >
    {stroke.name()}
  </button>
}
