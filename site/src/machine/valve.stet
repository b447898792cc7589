// A cylinder's 5/2 valve, with its pipes up to the cylinder and its pilots on either side.
import ../preview
import ../rules/ports
import ../rules/reversing { Position }
import ../rules/sequence { End, Stroke, letter }
import ../wiring
import ../work
import ./geometry {
  beside, bottom_y, half_height, half_width, middle_x, middle_y, port_2_x, port_4_x, riser_offset,
  side_of, top_y,
}
import ./piping { Feed }
import ./shuttle { Shuttle }

// The pipes up to the cylinder meet its barrel here.
const barrel_y = 93
const cap_end_x = 18
const rod_end_x = 106

// Each runs across at a height of its own. The cap end's then steps down, to pass under the other.
const cap_pipe_y = 116
const rod_pipe_y = 127
const step_x = rod_end_x - 12
const step_y = rod_pipe_y + 7

// A stroke's name is written this far from the middle, above the pipe to its pilot.
const label_offset = 95

// The pilots and the spool are inside the housing's wall.
const wall = 2
const inner_y = top_y + wall
const inner_height = 2 * (half_height - wall)
const pilot_width = 60

// The spool has two boxes, which are each this wide.
const box_width = 44

pub view Valve(cylinder: Size) {
  strokes = work.sequence.strokes_of(cylinder)
  sent_to = preview.valves[cylinder]
  is_jammed = preview.stall.any(jam => jam.stroke.cylinder == cylinder)

  <g class="valve" id="valve-{cylinder}" class.jammed={is_jammed}>
    <path
      class="pipe"
      class.live={sent_to == :extended}
      d="M{cap_end_x} {barrel_y} V{cap_pipe_y} H{step_x} V{step_y} H{port_4_x} V{top_y}"
    />
    <path
      class="pipe"
      class.live={sent_to == :retracted}
      d="M{rod_end_x} {barrel_y} V{rod_pipe_y} H{port_2_x} V{top_y}"
    />
    <AirSupply/>
    <text class="name" x={middle_x - half_width + 5} y={top_y - 6}>
      {ports.Valve.of_cylinder(cylinder).label()}
    </text>
    <Body position={Position.sending(sent_to)}>
      for to in End.all {
        <Pilot
          to={Position.sending(to)}
          is_live={wiring.circuit.order(cylinder, to, preview.instant) is not none}
          label="{letter(cylinder)}{to.sign}"
          x={beside(Position.sending(to), label_offset)}
          y={middle_y - 10}
        />
      }
    </Body>
    for nth in 0..2 {
      if strokes.get(nth + 2) is some(later) {
        <Shuttle earlier={strokes[nth]} later={later}/>
      } else {
        <PilotPipe stroke={strokes[nth]}/>
      }
    }
  </g>
}

pub view AirSupply() {
  <path class="pipe live supply" d="M{middle_x} {bottom_y} v8 l-5 8 h10 l-5 -8"/>
}

// Any 5/2 valve. Port 1 is below it, and 4 and then 2 are above. The children are its pilots.
pub view Body(position: Position, children: view()) {
  <rect
    class="housing"
    x={middle_x - half_width}
    y={top_y}
    width={2 * half_width}
    height={2 * half_height}
    rx="4"
  />
  children()
  <g class="shaker"><Spool position={position}/></g>
}

// Air on the left pilot pushes the spool to the right, which joins 1 to 4. The label goes at x, y.
pub view Pilot(to: Position, is_live: Bool, label: Str, x: Int, y: Int) {
  center_x = beside(to, half_width - wall - pilot_width / 2)

  <g class="pilot" class.live={is_live}>
    <rect
      x={center_x - pilot_width / 2}
      y={inner_y}
      width={pilot_width}
      height={inner_height}
      rx="2"
    />
    <text x={x} y={y}>{label}</text>
  </g>
}

// The standard symbol has a box for each position, and the one under the pipes is in use.
view Spool(position: Position) {
  <g class="spool" class.out={position == :to_4}>
    <rect x={middle_x - box_width} y={inner_y} width={box_width} height={inner_height}/>
    <rect x={middle_x} y={inner_y} width={box_width} height={inner_height}/>
    <Passages to={:to_4} is_live={position == :to_4}/>
    <Passages to={:to_2} is_live={position == :to_2}/>
  </g>
}

// One box's arrows: the air going up from port 1, and the exhaust coming down beside it.
view Passages(to: Position, is_live: Bool) {
  (inlet_x, outlet_x) = (beside(to, box_width / 2), beside(to, box_width - 8))
  (high, low) = (inner_y + 3, inner_y + inner_height - 2)

  <path
    class.live={is_live}
    d="M{inlet_x} {low} L{outlet_x} {high} m0 7 v-7 l{-6 * side_of(to)} 4"
  />
  <path d="M{beside(to, 7)} {high} V{low - 1} m-3.5 -6 l3.5 6 l3.5 -6"/>
}

view PilotPipe(stroke: Stroke) {
  to = Position.sending(stroke.to)

  <Feed
    x={beside(to, riser_offset)}
    trigger={wiring.circuit.pilot_feed(stroke.step)}
    outlet="V{middle_y} H{beside(to, half_width)}"
  />
}
