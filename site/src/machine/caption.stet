// A sentence on what the machine is doing now.
import ../preview
import ../words
import ../work

pub view Caption() {
  step = preview.due_step else 0

  // A screen reader isn't made to keep up with a machine that is running.
  <p
    class="caption"
    class.stalled={preview.is_stalled}
    aria-live={if preview.is_moving { "off" } else { "polite" }}
  >
    if preview.due_step is none {
      "At rest. Run turns Start on, and the cycle repeats until you stop it."
    } else if preview.is_stalled {
      <b>"Stalled in step {step + 1}."</b>
      for jam in work.jams key jam.stroke {
        if jam.stroke.step == step { " {words.jam(work.circuit, jam)}" }
      }
    } else {
      <b>"Step {step + 1}."</b>
      " {words.step(work.circuit, step)}"
    }
  </p>
}
