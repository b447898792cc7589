// The shuttle valve in which two strokes' signals meet on their way to one pilot.
import ../preview
import ../rules/ports
import ../rules/reversing { Position }
import ../rules/sequence { Stroke }
import ../wiring
import ./geometry { beside, bottom_y, half_width, middle_y, riser_offset, side_of }
import ./piping { Feed }

// The shuttle lies below the 5/2 valve.
const center_y = 204
const body_half_width = 17
const body_half_height = 8
const body_top = center_y - body_half_height

// Its pipes rise this far to each side of it, and the outer one is where a lone pipe would be.
const inlet_offset = 28
const center_offset = riser_offset - inlet_offset

// Its outlet's pipe goes round the corner of the valve's housing.
const bend_offset = half_width + 16
const bend_y = (bottom_y + body_top) / 2

// Its name is written between the inner pipe and the valve's supply.
const name_offset = 29

// The earlier stroke's pipe comes in from the outside, and the later's from under the 5/2 valve.
pub view Shuttle(earlier: Stroke, later: Stroke) {
  name = (ports.CylinderPilot { cylinder: earlier.cylinder, to: earlier.to }).shuttle_label()
  to = Position.sending(earlier.to)
  side = side_of(to)
  x = beside(to, center_offset)
  (outer, inner) = (wiring.circuit.pilot_feed(earlier.step), wiring.circuit.pilot_feed(later.step))
  (has_outer, has_inner) = (outer.is_live(preview.instant), inner.is_live(preview.instant))

  // Air at one inlet pushes the ball across to seal the other.
  push = side * (Int(has_inner) - Int(has_outer))

  <Feed
    x={x + side * inlet_offset}
    trigger={outer}
    outlet="V{center_y} H{x + side * body_half_width}"
  />
  <Feed
    x={x - side * inlet_offset}
    trigger={inner}
    outlet="V{center_y} H{x - side * body_half_width}"
  />
  <g class="shuttle" class.live={has_outer or has_inner}>
    <path
      class="pipe"
      class.live={has_outer or has_inner}
      d="M{x} {body_top} V{bend_y} H{beside(to, bend_offset)} V{middle_y} H{beside(to, half_width)}"
    />
    <rect
      x={x - body_half_width}
      y={body_top}
      width={2 * body_half_width}
      height={2 * body_half_height}
      rx="3"
    />
    <circle class.left={push < 0} class.right={push > 0} cx={x} cy={center_y} r="5.5"/>
    <text x={beside(to, name_offset)} y={center_y + 10}>{name}</text>
  </g>
}
