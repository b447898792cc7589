// The phrases that describe a circuit.
import ./rules/circuit { Circuit }
import ./rules/drawing { Drawing }
import ./rules/faults { FalseStart, Jam }
import ./rules/grouping { numeral }
import ./rules/notation
import ./rules/regrouping { Regrouped }
import ./rules/reversing
import ./rules/sequence { Sequence, Stroke, letter }
import ./rules/switches { Switch, Trigger }
import ./rules/timing { Race }

// Such as "Start·a0", where the dot means that both are needed.
pub fn chain(trigger: Trigger) -> Text { gate_names(trigger).join("·") }

fn gate_names(trigger: Trigger) -> List<Text> { trigger.gates().map(gate => gate.label()) }

// What makes a step's strokes.
pub fn feed(circuit: Circuit, step: Size) -> Text {
  if circuit.opens_group(step) { line(circuit, step) } else { chain(circuit.trigger(step)) }
}

// The same, but for a step that opens a group it also says what brings the line on.
pub fn route(circuit: Circuit, at: Size) -> Text {
  trigger = chain(circuit.trigger(at))
  if circuit.opens_group(at) { "{trigger} → {line(circuit, at)}" } else { trigger }
}

fn line(circuit: Circuit, at: Size) -> Text { "line {numeral(circuit.lines[at])}" }

// The switch that a jam names, with any others that its air also comes through.
fn switch_and_partners(circuit: Circuit, named: Switch, stroke: Stroke) -> Text {
  partners = gate_names(circuit.trigger(stroke.step)).filter(name => name != named.name())
  if partners.is_empty() { return named.name() }
  "{named.name()} (with {partners.join(" and ")})"
}

pub fn jam(circuit: Circuit, it: Jam) -> Text {
  calling = switch_and_partners(circuit, it.calling, it.stroke)
  holding = switch_and_partners(circuit, it.holding, it.opponent)
  "{calling} calls for {it.stroke.name()}, but {holding} is still pressed and calls for {it.opponent.name()}."
}

// A rod that goes twice can be opposed by two signals, and the jam names only one of them.
pub fn release(circuit: Circuit, it: Jam, partner: Stroke) -> Text {
  named = circuit.trigger(it.opponent.step).switches
  is_named = named.any(switch => switch.arrival.cylinder == partner.cylinder)
  signal = if is_named { "that signal" } else { "the last opposing signal" }
  "{partner.name()} lets {signal} go, so on a real bench {it.stroke.name()} may only be late."
}

pub fn false_start(circuit: Circuit, it: FalseStart) -> Text {
  trigger = chain(circuit.trigger(it.stroke.step))
  holder = circuit.order(it.stroke.cylinder, it.stroke.to.opposite(), circuit.instant_of(it.step))
  delay = if holder is none {
    ""
  } else {
    " once {notation.write_step(circuit.sequence, it.step)} sets off"
  }

  awaited = if circuit.sequence.moves(it.step, it.stroke.cylinder) {
    "Start"
  } else {
    "step {it.stroke.step + 1}"
  }

  "{trigger} is already pressed and nothing opposes it{delay}, so {it.stroke.name()} won’t wait for {awaited}."
}

// Such as "a1′·b0 starts A− if A arrives before B has left."
pub fn race(circuit: Circuit, it: Race) -> Text {
  var arrived = List<Text>(), waiting = List<Text>(), travelling = List<Text>()
  for rod in it.rods {
    match it.ends[rod] {
      none => travelling.push(letter(rod))
      some(end) if end == circuit.sequence.end_before(it.step, rod) => waiting.push(letter(rod))
      some(_) => arrived.push(letter(rod))
    }
  }

  var cause = "{all_of(arrived, "arrives", "arrive")} before {waiting.join(" or ")} has left"
  if not travelling.is_empty() {
    cause.add(", while {all_of(travelling, "is on its way", "are on their way")}")
  }

  "{chain(circuit.trigger(it.stroke.step))} starts {it.stroke.name()} if {cause}."
}

fn all_of(letters: [Text], singular: Str, plural: Str) -> Text {
  "{letters.join(" and ")} {if letters.size == 1 { singular } else { plural }}"
}

// Why a jam of the direct circuit doesn't happen in the cascade.
pub fn cure(cascade: Circuit, it: Jam) -> Text {
  (empty_line, live_line) = (line(cascade, it.opponent.step), line(cascade, it.stroke.step))
  "{it.holding.name()} is still pressed, but {it.opponent.name()} is now fed from {empty_line}, "
    + "and only {live_line} has air."
}

// Such as "Clamp, Drill · cut before steps 1, 3, 4", which tells drawings of one sequence apart.
pub fn tools_and_cuts(drawing: Drawing) -> Text {
  tools = drawing.sequence.tools().map(tool => "{tool.label}").join(", ")
  cuts = drawing.cut_numbers().map(number => "{number}").join(", ")
  if cuts.is_empty() { tools } else { "{tools} · cut before steps {cuts}" }
}

// What a move did to one's own cuts, if it did more than take them along.
pub fn regrouped(it: Regrouped, moved: Stroke) -> Text? {
  var news = List<Text>()
  if it.has_lost_group {
    news.push("A group has gone, since {moved.name()} was its only stroke.")
  }

  for cut in it.added {
    pair = "{cut.clash.earlier.name()} and {cut.clash.later.name()}"
    news.push("{pair} can’t share a group, so a cut was added before step {cut.step + 1}.")
  }

  if news.is_empty() { none } else { news.join(" ") }
}

// Such as "Drill goes in".
pub fn deed(sequence: Sequence, stroke: Stroke) -> Text {
  tool = sequence.cylinders[stroke.cylinder].tool
  "{tool.label} {if stroke.to == :extended { tool.going_out } else { tool.coming_back }}"
}

// Such as "a1 starts B+. Clamp grips the part."
pub fn step(circuit: Circuit, at: Size) -> Text {
  sequence = circuit.sequence
  deeds = sequence.strokes_in(at).map(stroke => "{deed(sequence, stroke)}.").join(" ")
  var cause = chain(circuit.trigger(at))
  if circuit.opens_group(at) {
    shift = reversing.shift_for(circuit, circuit.lines[at])
    cause.add(" shifts {reversing.name(shift.valve)} to {shift.to.label}.")
    cause.add(" That switches the air to {line(circuit, at)}, which")
  }

  "{cause} starts {notation.write_step(sequence, at)}. {deeds}"
}
