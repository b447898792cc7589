// The stroke diagram on the build sheet. Paper doesn't scroll, so a long one is cut into strips.
import ../rules/circuit { Circuit }
import ../rules/grouping { numeral }
import ../rules/sequence { End, Stroke, letter }

// This many fit on a phone.
const most_steps = 8
const row_height = 40

// Across a strip, positions are percentages. The labels take this much.
const label_width = 13.0

// The steps in `from..to`, on a strip that has room for `columns` of them.
data Strip { from: Size, to: Size, columns: Size }

fn Strip.x(self, step: Size, part: F64 = 0.0) -> Text {
  "{(label_width + (99.5 - label_width) * (F64(step - @from) + part) / F64(@columns)).to_fixed(2)}%"
}

fn strips_for(step_count: Size) -> List<Strip> {
  count = step_count.ceil_div(most_steps)
  columns = step_count.ceil_div(count)
  List.filled_by(count, at => Strip {
    from: at * columns,
    to: min((at + 1) * columns, step_count),
    columns,
  })
}

pub view Strips(circuit: Circuit) {
  for strip in strips_for(circuit.sequence.step_count) key strip.from {
    <Steps circuit={circuit} strip={strip}/>
  }
}

view Steps(circuit: Circuit, strip: Strip) {
  has_groups = circuit.line_count() > 1
  top = if has_groups { 38 } else { 22 }
  height = top + row_height * circuit.sequence.cylinders.size

  <svg
    class="strip"
    width="100%"
    height={height}
    role="img"
    aria-label="Stroke diagram, steps {strip.from + 1} to {strip.to}"
  >
    <text class="label" x="0" y="10">"Step"</text>
    if has_groups { <text class="label" x="0" y="26">"Group"</text> }
    for border in strip.from..=strip.to {
      <line
        class="border"
        class.cut={circuit.opens_group(border % circuit.sequence.step_count)}
        x1={strip.x(border)}
        x2={strip.x(border)}
        y1="0"
        y2={height}
      />
    }
    for step in strip.from..strip.to {
      <text class="step" x={strip.x(step, 0.5)} y="10">"{step + 1}"</text>
      if has_groups {
        <text class="numeral" x={strip.x(step, 0.5)} y="26">{numeral(circuit.lines[step])}</text>
      }
    }
    for cylinder in 0..circuit.sequence.cylinders.size {
      <g class="cylinder-{cylinder}" transform="translate(0 {top + row_height * cylinder})">
        <Row circuit={circuit} strip={strip} cylinder={cylinder}/>
      </g>
    }
  </svg>
}

fn level(end: End) -> Int {
  if end == :extended { 6 } else { 30 }
}

view Row(circuit: Circuit, strip: Strip, cylinder: Size) {
  sequence = circuit.sequence

  <text class="letter" x="0" y="18">{letter(cylinder)}</text>
  for end in End.all {
    <text class="label end" x="{label_width - 1.0}%" y={level(end)}>
      if end == :extended { "out" } else { "in" }
    </text>
  }
  for step in strip.from..strip.to {
    to = sequence.end_after(step, cylinder)

    <line
      class="path"
      x1={strip.x(step)}
      x2={strip.x(step + 1)}
      y1={level(sequence.end_before(step, cylinder))}
      y2={level(to)}
    />
    if sequence.moves(step, cylinder) {
      <text class="move" x={strip.x(step, 0.5)} y="18">
        {(Stroke { step, cylinder, to }).name()}
      </text>
    }
  }
}
