// Each step's number and trigger. Pressing one takes the machine to that step.
import ../preview
import ../rules/circuit { Circuit }
import ../words
import ./layout { percent_at, percent_wide }

pub view Headings(circuit: Circuit) {
  <div class="headings">
    for step in 0..circuit.sequence.step_count {
      <button
        class="plain heading"
        class.jammed={circuit.is_jammed(step)}
        aria-label="Show step {step + 1}"
        aria-pressed={preview.due_step == step}
        style.left="{percent_at(circuit.sequence, F64(step))}%"
        style.width="{percent_wide(circuit.sequence, 1.0)}%"
        on.click={preview.show_step(step)}
      >
        <b>"{step + 1}"</b>
        <small>{words.feed(circuit, step)}</small>
      </button>
    }
  </div>
}
