// The shuttle valve in which two strokes' signals meet on their way to one pilot.
import ../preview
import ../rules/ports
import ../rules/sequence { Stroke }
import ../wiring
import ./piping { Feed }

// The earlier stroke's pipe comes in from the outside, and the later's from under the 5/2 valve.
pub view Shuttle(earlier: Stroke, later: Stroke) {
  name = (ports.CylinderPilot { cylinder: earlier.cylinder, to: earlier.to }).shuttle_label()
  side = if earlier.to == :extended { -1 } else { 1 }
  x = 135 + side * 78
  (outer, inner) = (wiring.circuit.pilot_feed(earlier.step), wiring.circuit.pilot_feed(later.step))
  (has_outer, has_inner) = (outer.is_live(preview.instant), inner.is_live(preview.instant))

  // Air at one inlet pushes the ball across to seal the other.
  push = side * (Int(has_inner) - Int(has_outer))

  <Feed x={x + side * 28} trigger={outer} outlet="V204 H{x + side * 17}"/>
  <Feed x={x - side * 28} trigger={inner} outlet="V204 H{x - side * 17}"/>
  <g class="shuttle" class.live={has_outer or has_inner}>
    <path
      class="pipe"
      class.live={has_outer or has_inner}
      d="M{x} 196 V189 H{x + side * 20} V164 H{x + side * 4}"
    />
    <rect x={x - 17} y="196" width="34" height="16" rx="3"/>
    <circle class.left={push < 0} class.right={push > 0} cx={x} cy="204" r="5.5"/>
    <text x={135 + side * 29} y="214">{name}</text>
  </g>
}
