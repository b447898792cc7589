// The groups that the page proposes, and the switch between the two ways of wiring.
import icons { Icon }
import ../changes
import ../diagnosis
import ../preview
import ../rules/grouping { numeral }
import ../wiring
import ../words
import ../work
import ./practice { Practice }

pub view Cure() {
  // One button does both, so that it keeps the focus.
  fn switch_wiring() {
    if wiring.shown == :cascade { return wiring.choose(:direct) }
    preview.run_cascade()
    Window.scroll_into_view("bench")
  }

  <section class="panel stack" aria-label="Cascade">
    <h2>
      if diagnosis.is_faulty { "The cure: a cascade" } else { "A cascade isn’t needed" }
    </h2>
    <p>
      "Cut the cycle wherever a cylinder would move twice, and give each group its own air line. "
      "A switch can then only act while its group is running."
    </p>
    if wiring.shown == :cascade { <Groups/> }
    <button
      class.primary={diagnosis.is_faulty and wiring.shown == :direct}
      on.click={switch_wiring()}
    >
      match wiring.shown {
        :direct => "Divide into groups and run"
        :cascade => "Go back to direct wiring"
      }
    </button>
    <button on.click={wiring.show_practice(true)}>
      <Icon name={icons.scissors}/>"Try it yourself"
    </button>
  </section>
  if wiring.is_practicing {
    <Practice
      key={work.sequence.strokes()}
      sequence={work.sequence}
      on.close={wiring.show_practice(false)}
    />
  }
}

view Groups() {
  <ol>
    for line in 0..wiring.grouping.count() {
      strokes = wiring.grouping.strokes_on(line)
      is_live = preview.due_step is not none and preview.instant.live_line == line

      <li class="group" aria-current={is_live}>
        <b class="numeral">{numeral(line)}</b>
        <div>
          <div class="strokes">
            for stroke in strokes key stroke {
              <span class="cylinder-{stroke.cylinder}">"{stroke.name()} "</span>
            }
          </div>
          <small>"Switched on by {words.chain(wiring.circuit.trigger(strokes[0].step))}"</small>
        </div>
      </li>
    }
  </ol>
  if wiring.differs_from_proposal {
    <p>
      "These are your own cuts. "
      <button class="link" on.click={changes.use_proposal()}>
        if wiring.grouping.count() > wiring.proposal.count() {
          "Use the fewest groups"
        } else {
          "Use the proposed groups"
        }
      </button>
    </p>
  }
}
