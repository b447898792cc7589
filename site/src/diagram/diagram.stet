// The stroke diagram, which has a row for each cylinder and a column for each step.
import icons { Icon }
import ../changes
import ../preview
import ../rules/editing
import ../rules/faults
import ../rules/notation
import ../rules/sequence { End, Sequence }
import ../wiring
import ../work
import ./bands { Bands }
import ./hand
import ./headings { Headings }
import ./layout { level, percent_at, row_height }
import ./notation_field { NotationField }
import ./row_label { RowLabel }
import ./signals { Signals }
import ./strokes { Strokes }

pub view Diagram() {
  live sequence = work.sequence

  <section class="panel" aria-label="Stroke diagram">
    <header>
      <h2 class="wide-only">"Stroke diagram"</h2>
      <NotationField/>
      <button
        aria-label="Add a cylinder"
        disabled={not editing.can_add_cylinder(@sequence)}
        on.click={changes.set_sequence(editing.add_cylinder(@sequence))}
      >
        <Icon name={icons.plus}/>
        <span class="wide-only">"Add a cylinder"</span>
      </button>
    </header>
    <div class="sheet">
      <div class="names">
        for cylinder in 0..@sequence.cylinders.size {
          <RowLabel sequence={@sequence} cylinder={cylinder}/>
        }
      </div>
      <div id="timeline">
        <div
          class="steps"
          class.grouped={wiring.shown == :cascade}
          style.--steps={@sequence.step_count}
        >
          <Bands circuit={wiring.circuit}/>
          <Headings circuit={wiring.circuit}/>
          <div id="plot" style.height="{@sequence.cylinders.size * row_height}px">
            <Grid sequence={@sequence}/>
            <Cursor sequence={@sequence}/>
            <div class="signals" class.faded={hand.held is not none} aria-hidden="true">
              <Signals circuit={wiring.circuit}/>
            </div>
            <Strokes sequence={@sequence}/>
          </div>
        </div>
      </div>
    </div>
    <footer>
      <Hint/>
      <p class="legend">
        <span class="bar">"Air on a pilot"</span>
        <span class="bar jammed">"Jam"</span>
      </p>
    </footer>
  </section>
}

view Hint() {
  <p class="hint" id="drag-hint">
    if hand.outcome is some(outcome) {
      jam_count = faults.jams(outcome).size
      "Let go for "
      <b>{notation.write(outcome)}</b>
      ", which has {if jam_count == 0 { "no jams" } else { jam_count.with_noun("jam", "jams") }}."
    } else {
      "Drag a stroke onto a grid line for a step of its own, or into a step to share it."
    }
  </p>
}

view Cursor(sequence: Sequence) {
  if not preview.playhead.is_started { return }

  position = F64(preview.playhead.step) + preview.playhead.travel()

  <div
    class="cursor"
    class.stalled={preview.is_stalled}
    style.left="{percent_at(sequence, position)}%"
  ></div>
}

view Grid(sequence: Sequence) {
  for border in 0..=sequence.step_count {
    <div class="border" style.left="{percent_at(sequence, F64(border))}%"></div>
  }
  for cylinder in 0..sequence.cylinders.size {
    for end in End.all {
      <div class="level" style.top="{level(cylinder, end)}px"></div>
    }
  }
}
