// Before the teams take hold, Vasuki swims after the hand, and his body follows his head's trail.
import math { pi, tau }
import ./coils { Twist }
import ./plane { Point, angle_of, heading, point }
import ./serpent { Place, Serpent, coil_radius, link_count, link_length, waist }

pub const turns_needed = 2

// He stops this far short of the hand. It's more than his tightest turn, or he'd circle it forever.
const resting_distance = 56.0
const tightest_turn = 40.0
const longest_step = 13.0

// Any slower, and he could seem to have stopped for seconds while he still had a turn to make.
const shortest_step = 0.4

const trail_spacing = 4.0
const trail_size = link_count * link_length / 4 + 100

// The trail starts at his head.
pub type Winding { direction: F64, trail: List<Place> }
  claim @trail.size == trail_size

// He begins by swimming across the front of the sea, with his head raised.
pub fn Winding.new() -> Winding {
  start = place_near(Place { angle: 0.0, radius: 0.0 }, point(690.0, 150.0))
  var trail: List<Place> = [start]
  for step in 1..trail_size {
    behind = trail[step - 1]
    back = pi - 1.35 * (F64(step) * tau / 142.0).cos() + 0.5 * (F64(step) / 330.0 - 1.0)
    trail.push(place_near(behind, behind.on_stage() + heading(back) * trail_spacing))
  }

  Winding { direction: -pi / 2.0, trail }
}

// A winding that was finished on an earlier visit. His trail is no longer drawn.
pub fn Winding.wound(twist: Twist) -> Winding {
  claim result.is_wound() and result.twist() == twist

  head = Place { angle: twist.sign * F64(turns_needed) * tau, radius: coil_radius }
  Winding { direction: 0.0, trail: List.filled(trail_size, head) }
}

// The place of a point that's been reached from `previous`. The mountain keeps it from coming any
// closer than a coil.
fn place_near(previous: Place, at: Point) -> Place {
  Place {
    angle: previous.angle + shortest_turn(angle_of(at - waist) - previous.angle),
    radius: max((at - waist).length(), coil_radius),
  }
}

fn shortest_turn(angle: F64) -> F64 { (angle + pi).floor_mod(tau) - pi }

fn Winding.head(self) -> Place { @trail[0] }

// Swims toward `goal` for one tick. A goal that's on the mountain counts as one at its edge.
pub fn Winding.follow(edit self, goal: Point) {
  offset = place_near(@head(), goal).on_stage() - @head().on_stage()
  if offset.length() <= resting_distance { return }

  step = ((offset.length() - resting_distance) * 0.08).clamp(shortest_step, longest_step)
  sharpest = step / tightest_turn
  @direction += @turn_toward(angle_of(offset)).clamp(-sharpest, sharpest)
  @trail[0] = place_near(@head(), @head().on_stage() + heading(@direction) * step)
  if @clearance() < 1.0 { @swerve() }
  if (@head().on_stage() - @trail[1].on_stage()).length() >= trail_spacing {
    @trail.insert(0, @head())
    @trail.truncate(trail_size)
  }
}

// A direction's angle from the one that leads straight away from the mountain.
fn Winding.bearing(self, direction: F64) -> F64 { shortest_turn(direction - @head().angle) }

// How far his head is from the rock, where 1 is just the room that he needs to turn.
fn Winding.clearance(self) -> F64 { (@head().radius - coil_radius) / tightest_turn }

// He curves in to lie along the rock. If he ran into it, he could slide to and fro there and fold
// his trail, and links can't go round a fold or a sharp corner without jumping.
fn Winding.swerve(edit self) {
  steepest = pi / 2.0 + (1.0 - @clearance()).acos()
  @direction = @head().angle + @bearing(@direction).clamp(-steepest, steepest)
}

// He turns the shorter way, unless he's leaving the rock, where there's only room to turn outward.
fn Winding.turn_toward(self, direction: F64) -> F64 {
  is_leaving_rock = @clearance() < 1.0 and @bearing(@direction).cos() > -0.01
  if is_leaving_rock { return @bearing(direction) - @bearing(@direction) }
  shortest_turn(direction - @direction)
}

pub fn Winding.serpent(self) -> Serpent { Serpent.along(@trail) }

// How many times his head has gone round the mountain. Going back the other way unwinds him.
pub fn Winding.turns(self) -> F64 { @head().angle.abs() / tau }

pub fn Winding.is_wound(self) -> Bool {
  claim never panics

  @turns() >= F64(turns_needed)
}

pub fn Winding.twist(self) -> Twist {
  if @head().angle >= 0.0 { :clockwise } else { :counterclockwise }
}

// Either way round will do, so the arrows and the key follow the player once he's well on his way.
pub fn Winding.onward(self) -> Twist {
  if @turns() > 0.3 { @twist() } else { :counterclockwise }
}

// A goal that leads him on round the mountain, for someone who has no pointer.
pub fn Winding.way_round(self) -> Point {
  waist + heading(@head().angle + 0.5 * @onward().sign) * 290.0
}
