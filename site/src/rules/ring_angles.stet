// The angles that the rings are drawn at.
import ./coils { Twist }
import ./tug { to_pixels }

// A ring turns through one radian for this much of the sea's own measure.
const pixels_per_radian = 58.0

pub fn angle_of_turn(turn: Int, twist: Twist) -> F64 {
  twist.sign * to_pixels(turn) / pixels_per_radian
}
