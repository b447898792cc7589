// The cascade's reversing valves, from R1 on the left to the one that Air feeds on the right.
import ../preview
import ../rules/reversing { Position, Shift }
import ../wiring
import ./geometry { beside, bottom_y, middle_x, port_2_x, port_4_x, top_y }
import ./piping { Feed, line_y }
import ./valve { AirSupply, Body, Pilot }

// Each outlet's pipe rises to `outlet_y`, and comes down this far from the valve's middle.
const outlet_offset = 94
const outlet_y = 124

// The pipe from port 4 goes under the valve before it at this height, to get to its port 1.
const link_y = 195

// Each pilot's pipe comes up from below, this far from the middle.
const pilot_offset = 60

// Each valve has a slot this wide, which leaves a gap between its pipes and its neighbor's.
const pitch = 2 * outlet_offset + 16

pub live chain_width = pitch * reversing.valve_count(wiring.circuit)

pub view Chain() {
  for valve in 1..=reversing.valve_count(wiring.circuit) {
    center_x = (valve - 1) * pitch + pitch / 2

    <g transform="translate({center_x - middle_x} 0)"><ReversingValve valve={valve}/></g>
  }
}

view ReversingValve(valve: Size) {
  live_line = preview.instant.live_line
  position = reversing.settled(valve, live_line)
  (left_x, right_x) = (beside(:to_4, outlet_offset), beside(:to_2, outlet_offset))
  from_4 = "M{port_4_x} {top_y} V{outlet_y} H{left_x}"
  from_2 = "M{port_2_x} {top_y} V{outlet_y} H{right_x}"

  <g class="reversing" id="reversing-{valve}">
    <text class="title" x={middle_x} y={outlet_y - 12}>
      "{reversing.name(valve)} "
      <tspan>{position.label}</tspan>
    </text>
    if valve == reversing.valve_count(wiring.circuit) { <AirSupply/> }
    <g class="port-4">
      if valve == 1 {
        <ToLine line={0} path={from_4} x={left_x}/>
      } else {
        <path
          class="pipe"
          class.live={live_line < valve}
          d="{from_4} V{link_y} H{middle_x - pitch} V{bottom_y}"
        />
      }
    </g>
    <g class="port-2"><ToLine line={valve} path={from_2} x={right_x}/></g>
    <Body position={position}>
      for to in Position.all {
        feed = reversing.pilot_feed(wiring.circuit, Shift { valve, to })
        x = beside(to, pilot_offset)

        <g class="to-{to.pilot}">
          <Feed x={x} trigger={feed} outlet="V{bottom_y}"/>
          <Pilot
            to={to}
            is_live={feed.is_live(preview.instant)}
            label={to.pilot}
            x={x}
            y={top_y - 5}
          />
        </g>
      }
    </Body>
  </g>
}

// An outlet's pipe, which follows `path` and then drops to its line.
view ToLine(line: Size, path: Str, x: Int) {
  is_live = line == preview.instant.live_line

  <path class="pipe" class.live={is_live} d="{path} V{line_y(line)}"/>
  <circle class.live={is_live} cx={x} cy={line_y(line)} r="4"/>
}
