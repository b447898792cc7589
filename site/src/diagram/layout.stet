// Where things go in the stroke diagram. Across it, positions are counted in steps and drawn as
// percentages, so that it can stretch. Down it, they are pixels.
import ../rules/sequence { End, Sequence }

pub const row_height = 76

// There is room before the first step and after the last, so a stroke can be dropped there.
const margin = 0.25

// The stretch of the timeline that one stroke's slope takes up.
pub data Span { from: F64, to: F64 }

pub fn percent_at(sequence: Sequence, position: F64) -> F64 {
  percent_wide(sequence, position + margin)
}

pub fn percent_wide(sequence: Sequence, steps: F64) -> F64 {
  100.0 * steps / (F64(sequence.step_count) + 2.0 * margin)
}

pub fn level(cylinder: Size, end: End) -> Int {
  cylinder * row_height + if end == :extended { 14 } else { 50 }
}

pub fn middle(cylinder: Size) -> Int {
  (level(cylinder, :extended) + level(cylinder, :retracted)) / 2
}

pub fn spans_of(sequence: Sequence, cylinder: Size) -> List<Span> {
  sequence.strokes_of(cylinder)
    .map(stroke => Span { from: F64(stroke.step), to: F64(stroke.step + 1) })
}

// The line that shows where a rod is all through the cycle, as an SVG path.
pub fn trace(sequence: Sequence, cylinder: Size, spans: [Span]) -> Text {
  var end = sequence.home(cylinder)
  var path = "M0 {level(cylinder, end)}"
  for span in spans {
    path.add(" L{percent_at(sequence, span.from).to_fixed(2)} {level(cylinder, end)}")
    end = end.opposite()
    path.add(" L{percent_at(sequence, span.to).to_fixed(2)} {level(cylinder, end)}")
  }

  path + " L100 {level(cylinder, end)}"
}
