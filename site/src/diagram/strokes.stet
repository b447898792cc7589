// Each rod's line, and a handle on each of its strokes.
import ../rules/sequence { Sequence }
import ./layout { middle, percent_at, row_height, spans_of, trace }

pub view Strokes(sequence: Sequence) {
  <svg
    viewBox="0 0 100 {sequence.cylinders.size * row_height}"
    preserveAspectRatio="none"
    aria-hidden="true"
  >
    for cylinder in 0..sequence.cylinders.size {
      <path
        class="trace cylinder-{cylinder}"
        d={trace(sequence, cylinder, spans_of(sequence, cylinder))}
      />
    }
  </svg>
  for cylinder in 0..sequence.cylinders.size {
    for nth, stroke in sequence.strokes_of(cylinder) key nth {
      <button
        class="stroke cylinder-{cylinder}"
        aria-label="{stroke.name()} in step {stroke.step + 1}"
        style.left="{percent_at(sequence, F64(stroke.step) + 0.5)}%"
        style.top="{middle(cylinder)}px"
      >
        {stroke.name()}
      </button>
    }
  }
}
