// What the diagram shows of the circuit: who starts each stroke, and when each pilot has air.
import ../rules/circuit { Circuit }
import ../rules/sequence { End, Stroke }
import ../rules/switches { switch_at }
import ./layout { lane, level, percent_at, percent_wide }

pub view Signals(circuit: Circuit) {
  for cylinder in 0..circuit.sequence.cylinders.size {
    for to in End.all {
      <Lane circuit={circuit} cylinder={cylinder} to={to}/>
    }
  }
  for stroke in circuit.sequence.strokes() key (stroke.step, stroke.cylinder) {
    <Arrival circuit={circuit} stroke={stroke}/>
  }
}

// A bar under each step that begins with air on this pilot. The bar is short if the step lets go of
// a switch that the air comes through.
view Lane(circuit: Circuit, cylinder: Size, to: End) {
  sequence = circuit.sequence

  for step in 0..sequence.step_count {
    instant = circuit.instant_of(step)
    if circuit.order(cylinder, to, instant) is none { continue }
    is_opposed = circuit.order(cylinder, to.opposite(), instant) is not none
    lasts = circuit.order(cylinder, to, circuit.instant_during(step)) is not none

    <div
      class="signal cylinder-{cylinder}"
      class.brief={not lasts}
      class.jammed={is_opposed and sequence.moves(step, cylinder)}
      data-signal="{Stroke { step, cylinder, to }.name()}{step + 1}"
      style.left="{percent_at(sequence, F64(step))}%"
      style.width="{percent_wide(sequence, if lasts { 1.0 } else { 0.2 })}%"
      style.top="{lane(cylinder, to)}px"
    ></div>
  }
}

// The switch at the end of a stroke, with an arrow to each stroke that comes next.
view Arrival(circuit: Circuit, stroke: Stroke) {
  sequence = circuit.sequence
  x = percent_at(sequence, F64(stroke.step + 1))
  y = level(stroke.cylinder, stroke.to)
  followers = if stroke.step + 1 < sequence.step_count {
    sequence.strokes_in(stroke.step + 1)
  } else {
    []
  }

  for next in followers key next.cylinder {
    if next.cylinder == stroke.cylinder { continue }
    next_y = level(next.cylinder, next.to.opposite())
    <div
      class="arrow"
      class.up={next_y < y}
      style.left="{x}%"
      style.top="{min(y, next_y)}px"
      style.height="{(next_y - y).abs()}px"
    ></div>
  }
  <div class="switch cylinder-{stroke.cylinder}" style.left="{x}%" style.top="{y}px">
    {switch_at(sequence, stroke).name()}
  </div>
}
