// Where a 5/2 valve is drawn, whether it's a cylinder's or a reversing one. Its pilots, and all
// that feeds them, mirror each other on either side of its middle.
import ../rules/reversing { Position }

pub const middle_x = 135
pub const middle_y = 164

// The housing.
pub const half_width = 82
pub const half_height = 18
pub const top_y = middle_y - half_height
pub const bottom_y = middle_y + half_height

// Port 1 is in the middle of the bottom, and ports 4 and 2 are this far to each side on the top.
const port_offset = 15
pub const port_4_x = middle_x - port_offset
pub const port_2_x = middle_x + port_offset

// The pipe to a cylinder valve's pilot rises this far from the middle, clear of the housing.
pub const riser_offset = 106

// Pilot 14 is on the left, which is -1, and pilot 12 is on the right.
pub fn side_of(to: Position) -> Int {
  if to == :to_4 { -1 } else { 1 }
}

// The x that is this far from the middle, on the side that has the pilot for this position.
pub fn beside(to: Position, offset: Int) -> Int { middle_x + side_of(to) * offset }
