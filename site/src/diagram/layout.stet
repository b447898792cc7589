// Where things go in the stroke diagram. Across it, positions are counted in steps and drawn as
// percentages, so that it can stretch. Down it, they are pixels.
import ../rules/editing { Slot, slot_in }
import ../rules/sequence { End, Sequence }

pub const row_height = 70

// There is room before the first step and after the last, so a stroke can be dropped there.
const margin = 0.25

// A stroke that is dropped this near to a border gets a step of its own there.
const border_pull = 0.25

// The stretch of the timeline that one stroke's slope takes up.
pub data Span { from: F64, to: F64 }

pub fn percent_at(sequence: Sequence, position: F64) -> F64 {
  percent_wide(sequence, position + margin)
}

pub fn percent_wide(sequence: Sequence, steps: F64) -> F64 {
  100.0 * steps / (F64(sequence.step_count) + 2.0 * margin)
}

// The position that is this fraction of the way across the diagram.
pub fn position_at(sequence: Sequence, fraction: F64) -> F64 {
  fraction * (F64(sequence.step_count) + 2.0 * margin) - margin
}

pub fn position_of(slot: Slot) -> F64 { F64(slot) / 2.0 }

pub fn slot_near(position: F64) -> Slot {
  is_at_border = (position - position.round()).abs() <= border_pull
  if is_at_border { 2 * whole(position.round()) } else { slot_in(whole(position.floor())) }
}

fn whole(position: F64) -> Int { position.to_int() else panic("a position isn't a number") }

pub fn level(cylinder: Size, end: End) -> Int {
  cylinder * row_height + if end == :extended { 11 } else { 41 }
}

// The top of the bar that shows the signal for a stroke to this end.
pub fn lane(cylinder: Size, to: End) -> Int {
  cylinder * row_height + if to == :extended { 51 } else { 58 }
}

pub fn middle(cylinder: Size) -> Int {
  (level(cylinder, :extended) + level(cylinder, :retracted)) / 2
}

pub fn spans_of(sequence: Sequence, cylinder: Size) -> List<Span> {
  sequence.strokes_of(cylinder)
    .map(stroke => Span { from: F64(stroke.step), to: F64(stroke.step + 1) })
}

// Slides one slope to a position, and makes it steeper where it would run into its neighbors.
pub fn slide(edit spans: List<Span>, nth: Size, position: F64) {
  spans[nth] = Span { from: position - 0.5, to: position + 0.5 }
  if nth > 0 { spans[nth].from = max(spans[nth].from, spans[nth - 1].to) }
  if nth + 1 < spans.size { spans[nth].to = min(spans[nth].to, spans[nth + 1].from) }
}

// The line that shows where a rod is all through the cycle, as an SVG path.
pub fn trace(sequence: Sequence, cylinder: Size, spans: [Span]) -> Text {
  var end = sequence.home(cylinder)
  var path = "M0 {level(cylinder, end)}"
  for span in spans {
    path.add(" L{percent_at(sequence, span.from).to_fixed(2)} {level(cylinder, end)}")
    end = end.opposite()
    path.add(" L{percent_at(sequence, span.to).to_fixed(2)} {level(cylinder, end)}")
  }

  path + " L100 {level(cylinder, end)}"
}
