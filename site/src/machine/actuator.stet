// One cylinder, with its tool and the switches that its rod presses.
import ../preview
import ../rules/sequence { End, Stroke, letter }
import ../rules/switches { Switch, switch_at }
import ../rules/tools { Tool }
import ../wiring
import ../work

const stroke_length = 70.0

// The cam on the rod is this far across when the rod is in.
const cam_x = 130.0

pub view Actuator(cylinder: Size) {
  tool = work.sequence.cylinders[cylinder].tool

  <text class="title" x="10" y="40">"{letter(cylinder)} " <tspan>{tool.label}</tspan></text>
  <rect class="part" x="238" y="50" width="26" height="44" rx="3"/>
  <rect class="barrel" x="10" y="52" width="104" height="40" rx="3"/>
  if preview.due_step is some(step) and wiring.circuit.early_stroke(step, cylinder) is some(early) {
    <Phantom tool={tool} stroke={early} is_due={work.sequence.moves(step, cylinder)}/>
  }
  <MovingParts cylinder={cylinder} tool={tool}/>
  for stroke in work.sequence.strokes_of(cylinder) key stroke.step {
    <Roller switch={switch_at(work.sequence, stroke)}/>
  }
}

view MovingParts(cylinder: Size, tool: Tool) {
  reach = stroke_length * preview.playhead.extension(wiring.circuit, cylinder)

  if preview.valves[cylinder] == :extended {
    <rect class="pressure" x="12" y="54" width={10.0 + reach} height="36"/>
  } else {
    <rect class="pressure" x={32.0 + reach} y="54" width={80.0 - reach} height="36"/>
  }
  <g id="rod-{cylinder}" transform="translate({reach.to_fixed(1)} 0)"><Rod tool={tool}/></g>
}

view Rod(tool: Tool) {
  <rect class="rod" x="30" y="68" width="108" height="8"/>
  <rect class="piston" x="22" y="54" width="10" height="36" rx="1"/>
  <path class="piston" d="M121 72 l5 -14 h8 l5 14 l-5 14 h-8 z"/>
  <ToolHead tool={tool}/>
}

// The preview keeps each rod to the diagram, and outlines where a real one would go out of turn.
view Phantom(tool: Tool, stroke: Stroke, is_due: Bool) {
  <g class="phantom">
    <g transform="translate({if stroke.to == :extended { stroke_length } else { 0.0 }} 0)">
      <Rod tool={tool}/>
    </g>
    <text x="160" y="137">
      "{stroke.name()} {if is_due { "needs no Start" } else { "would go now" }}"
    </text>
  </g>
}

// Each tool is drawn with its rod in, and meets the part when the rod is out.
view ToolHead(tool: Tool) {
  match tool {
    :clamp => <path class="tool" d="M139 66 h16 v-22 h24 v6 h-11 v44 h11 v6 h-24 v-22 h-16 z"/>
    :drill => {
      <path class="tool" d="M139 62 h11 l5 5 h24 l7 5 l-7 5 h-24 l-5 5 h-11 z"/>
      <path class="flutes" d="M158 77 l6 -10 M166 77 l6 -10 M174 77 l6 -10"/>
    }
    :feeder => <path class="tool" d="M139 68 h23 v-14 h6 v36 h-6 v-14 h-23 z"/>
    :stamp => <path
      class="tool"
      d="M139 66 h9 l6 -9 h9 v4 h5 v8 h-5 v6 h5 v8 h-5 v4 h-9 l-6 -9 h-9 z"
    />
    :ejector => <path
      class="tool"
      d="M139 69 h17 a12 12 0 0 1 12 -10 v26 a12 12 0 0 1 -12 -10 h-17 z"
    />
  }
}

// A second switch at the same end hangs under the rod, as a mirror image of the first.
view Roller(switch: Switch) {
  is_pressed = switch.is_pressed(preview.instant)
  x = cam_x + if switch.arrival.to == End.extended { stroke_length } else { 0.0 }
  side = if switch.is_second { 1 } else { -1 }
  wheel_y = 72 + side * if is_pressed { 18 } else { 13 }
  body_y = 72 + side * 39

  <g class="roller tag" class.pressed={is_pressed}>
    <line x1={x} x2={x} y1={wheel_y} y2={body_y}/>
    <circle cx={x} cy={wheel_y} r="4"/>
    <rect x={x - 17.0} y={body_y - 10} width="34" height="20" rx="4"/>
    <text x={x} y={body_y}>{switch.name()}</text>
  </g>
}
