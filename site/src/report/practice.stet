// An exercise: cut the sequence into groups by hand, and then run the result.
import icons { Icon }
import widgets/dialog { Dialog }
import ../changes
import ../preview
import ../rules/marking { Clash, Mark }
import ../rules/notation
import ../rules/sequence { Sequence, letter }
import ../wiring

pub view Practice(sequence: Sequence, on.close) {
  var cuts = Set<Size>.of([0])

  live mark = marking.mark(sequence, @cuts)

  fn toggle(step: Size) {
    if @cuts.has(step) { _ = @cuts.swap_remove(step) } else { @cuts.add(step) }
  }

  fn run() {
    :sound(groups) = @mark else return
    changes.use_own_groups(groups)

    // The cascade isn't wired until the exercise has closed.
    on.close()
    preview.run_cascade()
    Window.scroll_into_view("bench")
  }

  <Dialog class="practice" aria-label="Divide it yourself" on.close={on.close()}>
    <h2>"Divide it yourself"</h2>
    <p>
      "Press the scissors to cut before a step. No cylinder may move twice in one group, and fewer groups need fewer valves."
    </p>
    <ol>
      for step in 0..sequence.step_count {
        <li>
          <button
            class="ghost icon cut"
            aria-label="Cut before step {step + 1}"
            aria-pressed={@cuts.has(step)}
            on.click={toggle(step)}
          >
            <Icon name={icons.scissors}/>
          </button>
          <span class="step" class.clashing={is_blamed(@mark, step)}>
            {notation.write_step(sequence, step)}
          </span>
        </li>
      }
    </ol>
    <p class="mark" class.sound={@mark is :sound(_)} role="status">
      {comment(@mark, wiring.proposal.count())}
    </p>
    <footer>
      <button on.click={on.close()}>"Close"</button>
      <button class="primary" disabled={@mark is :clashing(_)} on.click={run()}>
        "Run my groups"
      </button>
    </footer>
  </Dialog>
}

fn is_blamed(mark: Mark, step: Size) -> Bool {
  mark is :clashing(clash) and (clash.earlier.step == step or clash.later.step == step)
}

fn comment(mark: Mark, fewest: Size) -> Text {
  match mark {
    :clashing(clash) => describe(clash)
    :sound(grouping) if grouping.count() == fewest =>
      "That works, and it can’t be done in fewer than {fewest} groups."
    :sound(grouping) => "That works with {grouping.count()} groups, but {fewest} would do. A group may run over the end of the cycle."
  }
}

fn describe(clash: Clash) -> Text {
  pair = "{clash.earlier.name()} and {clash.later.name()}"
  if clash.later.step < clash.earlier.step { return "The cycle repeats, so {pair} share a group." }
  "{pair} share a group, so one line would feed both sides of valve {letter(clash.later.cylinder)}."
}
