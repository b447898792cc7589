// The verdict on the sequence, and a card for each of its faults.
import icons { Icon }
import ../diagnosis
import ../preview
import ../rules/faults { FalseStart, Jam }
import ../rules/sequence { letter }
import ../rules/timing { Race }
import ../wiring
import ../words
import ../work

pub view Findings() {
  <section class="panel" aria-label="Jams">
    <header><Verdict id="verdict" aria-live="polite"/></header>
    if not diagnosis.is_faulty {
      <p>
        "Each switch is let go before it can get in the way. Drag a stroke and see if you can jam it."
      </p>
    }
    <Cards/>
  </section>
}

pub view Cards() {
  <ul>
    for false_start in diagnosis.false_starts key false_start.stroke {
      if wiring.shown == :direct { <FalseStartCard false_start={false_start}/> }
    }
    for race in diagnosis.races key race.stroke {
      if wiring.shown == :direct { <RaceCard race={race}/> }
    }
    for jam in diagnosis.jams key jam.stroke {
      if wiring.shown == :direct { <JamCard jam={jam}/> } else { <CuredCard jam={jam}/> }
    }
  </ul>
}

pub view Verdict(...h2) {
  jams = diagnosis.jams.size.with_noun("jam", "jams")

  <h2 ...>
    match (diagnosis.worst_fault, wiring.shown) {
      (none, _) => <Clear>"No jams. It runs as drawn."</Clear>
      (some(:jam), :direct) => <Jammed>"{jams} when wired directly"</Jammed>
      (some(:false_start), :direct) => <Early>"No jams, but a stroke won’t wait"</Early>
      (some(:race), :direct) => <Early>"No jams, but it depends on timing"</Early>
      (some(:jam), :cascade) => <Clear>"{jams} cured by the cascade"</Clear>
      (some(:false_start), :cascade) => <Clear>"Early strokes cured by the cascade"</Clear>
      (some(:race), :cascade) => <Clear>"Race cured by the cascade"</Clear>
    }
  </h2>
}

view Clear(children: view()) {
  <span class="clear"><Icon name={icons.circle_check}/></span>
  children()
}

view Jammed(children: view()) {
  <span class="jammed"><Icon name={icons.octagon_x}/></span>
  children()
}

view Early(children: view()) {
  <span class="early"><Icon name={icons.triangle_alert}/></span>
  children()
}

view JamCard(jam: Jam) {
  <li class="fault jammed">
    <Heading
      step={jam.stroke.step}
      cylinder={jam.stroke.cylinder}
      title="valve {letter(jam.stroke.cylinder)} is told both ways"
    />
    <p>{words.jam(wiring.circuit, jam)}</p>
    if faults.release_of(work.sequence, jam) is some(release) {
      <p class="muted">{words.release(wiring.circuit, jam, release)}</p>
    }
  </li>
}

view CuredCard(jam: Jam) {
  <li class="fault clear">
    <Heading
      step={jam.stroke.step}
      cylinder={jam.stroke.cylinder}
      title="{jam.stroke.name()} is free to go"
    />
    <p>{words.cure(wiring.circuit, jam)}</p>
  </li>
}

view FalseStartCard(false_start: FalseStart) {
  <li class="fault early">
    <Heading
      step={false_start.step}
      cylinder={false_start.stroke.cylinder}
      title="{false_start.stroke.name()} jumps its turn"
    />
    <p>{words.false_start(wiring.circuit, false_start)}</p>
  </li>
}

view RaceCard(race: Race) {
  <li class="fault early">
    <Heading
      step={race.step}
      cylinder={race.stroke.cylinder}
      title="{race.stroke.name()} may come too soon"
    />
    <p>{words.race(wiring.circuit, race)}</p>
  </li>
}

view Heading(step: Size, cylinder: Size, title: Str) {
  <div class="heading">
    <h3>"Step {step + 1}: {title}"</h3>
    <button
      class="small ghost"
      aria-label="Show that {title} in step {step + 1}"
      on.click={
        preview.show_step(step, pointed_out: cylinder)
        Window.scroll_into_view("bench")
      }
    >
      "Show"
    </button>
  </div>
}
