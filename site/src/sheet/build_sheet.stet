// All that it takes to build the wiring on show. It only reads the work, so it is never an edit.
import icons { Icon }
import widgets/dialog { Dialog }
import ../diagnosis
import ../report/findings { Cards, Verdict }
import ../rules/grouping { numeral }
import ../rules/hoses { Hose, hoses_for }
import ../rules/notation
import ../rules/sequence { letter }
import ../rules/setting
import ../wiring
import ../work
import ./strips { Strips }
import ./tables { Checks, Parts }

pub var is_open = false

pub fn show(is_shown: Bool) { @is_open = is_shown }

pub view BuildSheet() {
  live hoses = hoses_for(wiring.circuit)

  <Dialog class="build-sheet" aria-label="Build sheet" on.close={show(false)}>
    <header>
      <h2 tabindex="-1" autofocus>"Build sheet"</h2>
      <button class="primary" on.click={Window.print()}><Icon name={icons.printer}/>"Print"</button>
      <button on.click={show(false)}>"Close"</button>
    </header>
    if wiring.shown == :direct and diagnosis.is_faulty {
      <section class="faults">
        <Verdict/>
        <Cards/>
      </section>
    }
    <Overview/>
    <section class="parts">
      <h3>"Parts"</h3>
      <Parts hoses={@hoses}/>
      <p class="key">
        "Mount a0 where A’s rod presses it when it is in, and a1 when it is out. The others go likewise, and a primed switch goes beside its namesake."
      </p>
    </section>
    <AtRest/>
    <Hoses hoses={@hoses}/>
    if wiring.shown == :cascade {
      <section class="checks">
        <h3>"Finding a wrong hose"</h3>
        <p class="key">
          "The valves should settle like this in each step. At the first step that differs, check its hoses and then the chain’s."
        </p>
        <Checks circuit={wiring.circuit}/>
      </section>
    }
  </Dialog>
}

view Overview() {
  <section class="overview">
    <h3>"Sequence"</h3>
    <p class="notation">{notation.write(work.sequence)}</p>
    <ul class="items tools">
      for cylinder, tool in work.sequence.tools() key cylinder {
        <li><b>{letter(cylinder)}</b> " {tool.label}"</li>
      }
    </ul>
    <Strips circuit={wiring.circuit}/>
    if wiring.shown == :direct {
      <p class="wiring">"Wired directly."</p>
    } else {
      <p class="wiring">
        "A cascade of {wiring.grouping.count()} groups, "
        if wiring.differs_from_proposal { "with your own cuts." } else { "as the page proposes." }
      </p>
      <ul class="items groups">
        for line in 0..wiring.grouping.count() {
          <li>
            <b>"Group {numeral(line)}:"</b>
            for stroke in wiring.grouping.strokes_on(line) key stroke { " {stroke.name()}" }
          </li>
        }
      </ul>
    }
  </section>
}

view AtRest() {
  <section class="at-rest">
    <h3>"Before the air goes on"</h3>
    <ul class="items rods">
      for cylinder in 0..work.sequence.cylinders.size {
        <li>
          "Rod {letter(cylinder)} "
          if work.sequence.home(cylinder) == :extended { "out" } else { "in" }
        </li>
      }
    </ul>
    <ul class="items valves">
      for valve in setting.valves_at_rest(wiring.circuit) key valve.valve {
        <li>{valve.label()}</li>
      }
    </ul>
    <p>
      "Leave Start off. "
      match wiring.shown {
        :direct => "There are no lines, so every trigger is fed from Air."
        :cascade => "Line {numeral(setting.line_at_rest(wiring.circuit))} will have air."
      }
    </p>
  </section>
}

view Hoses(hoses: List<Hose>) {
  <section class="hoses">
    <h3>"{hoses.size} hoses"</h3>
    <p class="key">
      "Each goes from an outlet to an inlet, so VA:14 is port 14 of VA. Pilot 14 joins 1 to 4, and 12 joins 1 to 2. "
      "Air and any lines are rails with many outlets. Exhausts have no hoses."
    </p>
    <div class="runs">
      <Run hoses={hoses} step={none}>
        match wiring.shown {
          :direct => "Supplies and cylinders"
          :cascade => "Supplies, cylinders and chain"
        }
      </Run>
      for step in 0..work.sequence.step_count {
        <Run hoses={hoses} step={step}>
          "Step {step + 1}: {notation.write_step(work.sequence, step)}"
        </Run>
      }
    </div>
  </section>
}

// One step's hoses, under a heading.
view Run(hoses: List<Hose>, step: Size?, children: view()) {
  <div class="run" class.first={step is none}>
    <h4>children()</h4>
    <ol>
      for at, hose in hoses key at {
        if hose.step == step {
          <li><b>"{at + 1}."</b> " " <span>{hose.label()}</span></li>
        }
      }
    </ol>
  </div>
}
