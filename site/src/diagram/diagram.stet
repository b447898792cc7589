// The stroke diagram, which has a row for each cylinder and a column for each step.
import ../preview
import ../rules/faults
import ../rules/notation
import ../rules/sequence { End, Sequence, letter }
import ../work
import ./bands { Bands }
import ./hand
import ./headings { Headings }
import ./layout { lane, level, percent_at, row_height }
import ./notation_field { NotationField }
import ./signals { Signals }
import ./strokes { Strokes }

pub view Diagram() {
  live sequence = work.sequence

  <section class="panel" aria-label="Stroke diagram">
    <header>
      <h2>"Stroke diagram"</h2>
      <NotationField/>
    </header>
    <div class="sheet">
      <div class="names">
        for cylinder, it in @sequence.cylinders key cylinder {
          <div class="name cylinder-{cylinder}" style.height="{row_height}px">
            "{letter(cylinder)} {it.tool.label}"
            <Scale/>
          </div>
        }
      </div>
      <div id="timeline">
        <div
          class="steps"
          class.grouped={work.wiring == :cascade}
          style.min-width="{@sequence.step_count * 72}px"
        >
          <Bands circuit={work.circuit}/>
          <Headings circuit={work.circuit}/>
          <div id="plot" style.height="{@sequence.cylinders.size * row_height}px">
            <Grid sequence={@sequence}/>
            <Cursor sequence={@sequence}/>
            <div class="signals" class.faded={hand.held is not none} aria-hidden="true">
              <Signals circuit={work.circuit}/>
            </div>
            <Strokes sequence={@sequence}/>
          </div>
        </div>
      </div>
    </div>
    <Hint/>
  </section>
}

view Hint() {
  <p class="hint" id="drag-hint">
    if hand.outcome is some(outcome) {
      jam_count = faults.jams(outcome).size
      "Let go for "
      <b>{notation.write(outcome)}</b>
      ", which has {if jam_count == 0 { "no jams" } else { jam_count.with_noun("jam", "jams") }}."
    } else {
      "Drag a stroke onto a line to give it its own step, or into a step to share it. Arrow keys work too."
    }
  </p>
}

// The labels of a row's two levels and its two signal bars.
view Scale() {
  <div class="scale" aria-hidden="true">
    for end in End.all {
      <span style.top="{level(0, end)}px">
        if end == :extended { "out" } else { "in" }
      </span>
      <span class="sign" style.top="{lane(0, end) + 2}px">{end.sign}</span>
    }
  </div>
}

view Cursor(sequence: Sequence) {
  if not preview.playhead.is_started { return }

  position = F64(preview.playhead.step) + preview.playhead.travel()

  <div
    class="cursor"
    class.stalled={preview.is_stalled}
    style.left="{percent_at(sequence, position)}%"
  ></div>
}

view Grid(sequence: Sequence) {
  for border in 0..=sequence.step_count {
    <div class="border" style.left="{percent_at(sequence, F64(border))}%"></div>
  }
  for cylinder in 0..sequence.cylinders.size {
    for end in End.all {
      <div class="level" style.top="{level(cylinder, end)}px"></div>
    }
  }
}
