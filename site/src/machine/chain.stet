// The cascade's reversing valves, from R1 on the left to the one that Air feeds on the right.
import ../preview
import ../rules/reversing { Position, Shift }
import ../wiring
import ./piping { Feed, line_y }
import ./valve { AirSupply, Body, Pilot }

const pitch = 204

// A valve is drawn about x = 135, and its pipes reach from 41 to 229.
const overhang = 33

pub live chain_width = pitch * reversing.valve_count(wiring.circuit)

pub view Chain() {
  for valve in 1..=reversing.valve_count(wiring.circuit) {
    <g transform="translate({(valve - 1) * pitch - overhang} 0)"><ReversingValve valve={valve}/></g>
  }
}

view ReversingValve(valve: Size) {
  live_line = preview.instant.live_line
  position = reversing.settled(valve, live_line)

  <g class="reversing" id="reversing-{valve}">
    <text class="title" x="135" y="112">
      "{reversing.name(valve)} "
      <tspan>{position.label}</tspan>
    </text>
    if valve == reversing.valve_count(wiring.circuit) { <AirSupply/> }
    <g class="port-4">
      if valve == 1 {
        <ToLine line={0} path="M120 146 V124 H41" x={41}/>
      } else {
        <path
          class="pipe"
          class.live={live_line < valve}
          d="M120 146 V124 H41 V195 H{135 - pitch} V182"
        />
      }
    </g>
    <g class="port-2"><ToLine line={valve} path="M150 146 V124 H229" x={229}/></g>
    <Body position={position}>
      for to in Position.all {
        feed = reversing.pilot_feed(wiring.circuit, Shift { valve, to })
        x = if to == :to_4 { 75 } else { 195 }

        <g class="to-{to.pilot}">
          <Feed x={x} trigger={feed} outlet="V182"/>
          <Pilot to={to} is_live={feed.is_live(preview.instant)} label={to.pilot} x={x} y={141}/>
        </g>
      }
    </Body>
  </g>
}

// An outlet's pipe, which follows `path` and then drops to its line.
view ToLine(line: Size, path: Str, x: Int) {
  is_live = line == preview.instant.live_line

  <path class="pipe" class.live={is_live} d="{path} V{line_y(line)}"/>
  <circle class.live={is_live} cx={x} cy={line_y(line)} r="4"/>
}
