// A sentence on what the machine is doing now.
import ../preview
import ../wiring
import ../words

pub view Caption() {
  <div class="caption" class.stalled={preview.is_stalled}>
    // A screen reader isn't made to keep up with a machine that is running.
    <p aria-live={if preview.is_moving { "off" } else { "polite" }}>
      match preview.due_step {
        none => "At rest. Run turns Start on and leaves it on, so the cycle repeats."
        some(step) if preview.is_stalled => <Stall step={step}/>
        some(step) => {
          <b>"Step {step + 1}."</b>
          " {words.step(wiring.circuit, step)}"
        }
      }
    </p>
    if preview.is_stalled {
      <button
        class="small"
        on.click={
          preview.run_cascade()
          Window.focus("run")
        }
      >
        "Cure it"
      </button>
    }
  </div>
}

view Stall(step: Size) {
  <b>"Stalled in step {step + 1}."</b>
  for jam in preview.stall key jam.stroke { " {words.jam(wiring.circuit, jam)}" }
}
