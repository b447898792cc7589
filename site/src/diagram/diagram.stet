// The stroke diagram, which has a row for each cylinder and a column for each step.
import ../rules/faults
import ../rules/notation
import ../rules/sequence { End, Sequence, letter }
import ../work
import ./hand
import ./layout { level, percent_at, percent_wide, row_height }
import ./notation_field { NotationField }
import ./strokes { Strokes }

pub view Diagram() {
  live sequence = work.sequence

  <section class="panel" aria-label="Stroke diagram">
    <header>
      <h2>"Stroke diagram"</h2>
      <NotationField/>
    </header>
    <div class="sheet">
      <div class="names">
        for cylinder, it in @sequence.cylinders key cylinder {
          <div class="name cylinder-{cylinder}" style.height="{row_height}px">
            "{letter(cylinder)} {it.tool.label}"
          </div>
        }
      </div>
      <div id="timeline">
        <div style.min-width="{@sequence.step_count * 54}px">
          <StepHeadings sequence={@sequence}/>
          <div id="plot" style.height="{@sequence.cylinders.size * row_height}px">
            <Grid sequence={@sequence}/>
            <Strokes sequence={@sequence}/>
          </div>
        </div>
      </div>
    </div>
    <Hint/>
  </section>
}

view Hint() {
  <p class="hint" id="drag-hint">
    if hand.outcome is some(outcome) {
      jam_count = faults.jams(outcome).size
      "Let go for "
      <b>{notation.write(outcome)}</b>
      ", which has {if jam_count == 0 { "no jams" } else { jam_count.with_noun("jam", "jams") }}."
    } else {
      "Drag a stroke onto a line to give it its own step, or into a step to share it. Arrow keys work too."
    }
  </p>
}

view StepHeadings(sequence: Sequence) {
  <div class="headings">
    for step in 0..sequence.step_count {
      <div
        class="heading"
        style.left="{percent_at(sequence, F64(step))}%"
        style.width="{percent_wide(sequence, 1.0)}%"
      >
        "{step + 1}"
      </div>
    }
  </div>
}

view Grid(sequence: Sequence) {
  for border in 0..=sequence.step_count {
    <div class="border" style.left="{percent_at(sequence, F64(border))}%"></div>
  }
  for cylinder in 0..sequence.cylinders.size {
    for end in End.all {
      <div class="level" style.top="{level(cylinder, end)}px"></div>
    }
  }
}
