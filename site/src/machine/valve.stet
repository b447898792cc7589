// A cylinder's 5/2 valve, with its pipes up to the cylinder and its pilots on either side.
import ../preview
import ../rules/ports
import ../rules/reversing { Position }
import ../rules/sequence { End, Stroke, letter }
import ../wiring
import ../work
import ./piping { Feed }
import ./shuttle { Shuttle }

pub view Valve(cylinder: Size) {
  strokes = work.sequence.strokes_of(cylinder)
  sent_to = preview.valves[cylinder]
  is_jammed = preview.stall.any(jam => jam.stroke.cylinder == cylinder)

  <g class="valve" id="valve-{cylinder}" class.jammed={is_jammed}>
    <path class="pipe" class.live={sent_to == :extended} d="M18 93 V116 H94 V134 H120 V146"/>
    <path class="pipe" class.live={sent_to == :retracted} d="M106 93 V127 H150 V146"/>
    <AirSupply/>
    <text class="name" x="58" y="140">{ports.Valve.of_cylinder(cylinder).label()}</text>
    <Body position={Position.sending(sent_to)}>
      for to in End.all {
        <Pilot
          to={Position.sending(to)}
          is_live={wiring.circuit.order(cylinder, to, preview.instant) is not none}
          label="{letter(cylinder)}{to.sign}"
          x={if to == :extended { 40 } else { 230 }}
          y={154}
        />
      }
    </Body>
    for nth in 0..2 {
      if strokes.get(nth + 2) is some(later) {
        <Shuttle earlier={strokes[nth]} later={later}/>
      } else {
        <PilotPipe stroke={strokes[nth]}/>
      }
    }
  </g>
}

pub view AirSupply() {
  <path class="pipe live supply" d="M135 182 v8 l-5 8 h10 l-5 -8"/>
}

// Any 5/2 valve. Port 1 is below it, and 4 and then 2 are above. The children are its pilots.
pub view Body(position: Position, children: view()) {
  <rect class="housing" x="53" y="146" width="164" height="36" rx="4"/>
  children()
  <g class="shaker"><Spool position={position}/></g>
}

// Air on the left pilot pushes the spool to the right, which joins 1 to 4. The label goes at x, y.
pub view Pilot(to: Position, is_live: Bool, label: Str, x: Int, y: Int) {
  <g class="pilot" class.live={is_live}>
    <rect x={if to == :to_4 { 55 } else { 155 }} y="148" width="60" height="32" rx="2"/>
    <text x={x} y={y}>{label}</text>
  </g>
}

// The standard symbol has a box for each position, and the one under the pipes is in use.
view Spool(position: Position) {
  <g class="spool" class.out={position == :to_4}>
    <rect x="91" y="148" width="44" height="32"/>
    <rect x="135" y="148" width="44" height="32"/>
    <path class.live={position == :to_4} d="M113 178 L99 151 m0 7 v-7 l6 4"/>
    <path d="M128 151 V177 m-3.5 -6 l3.5 6 l3.5 -6"/>
    <path class.live={position == :to_2} d="M157 178 L171 151 m0 7 v-7 l-6 4"/>
    <path d="M142 151 V177 m-3.5 -6 l3.5 6 l3.5 -6"/>
  </g>
}

view PilotPipe(stroke: Stroke) {
  side = if stroke.to == :extended { -1 } else { 1 }

  <Feed
    x={135 + side * 106}
    trigger={wiring.circuit.pilot_feed(stroke.step)}
    outlet="V164 H{135 + side * 82}"
  />
}
