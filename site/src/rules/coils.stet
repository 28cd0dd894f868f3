// Vasuki's pose while he churns: his neck out to the left, two coils round the mountain, and his
// tail out to the right.
import json { Json }
import math { pi, tau }
import ./plane { Point, ease, heading, mix, point }
import ./serpent { Place, Serpent, coil_radius, waist }
import ./tug { Tug, to_pixels }

// The way that he was led round, as the viewer sees it.
pub table Twist    | sign: F64 {
  clockwise        | 1.0
  counterclockwise | -1.0
}

pub Twist is Json

// The height at which both teams hold him.
pub const grip_level = -102.0

// The mountain is seen from a little above, so a circle round it is this much as high as it's wide.
pub const tilt = 0.24

const coiled_angle = 2.0 * tau
const coil_spacing = 38.0
const path_step = 4.0

// The lengths beyond the teams' hands, which are free to curl.
pub const free_neck = 150.0
pub const free_tail = 90.0

// `rearing` is the angle through which his neck curls up.
pub fn coiled(tug: Tug, twist: Twist, rearing: F64) -> Serpent {
  neck = strand(to_pixels(tug.neck), coil_level(coiled_angle, twist), free_neck, rearing)
  tail = strand(to_pixels(tug.tail), coil_level(0.0, twist), free_tail, 0.85)
  Serpent.along(
    neck.reversed().map(at => beside_mountain(point(-at.x, at.y), coiled_angle, twist))
      + around_mountain(twist)
      + tail.map(at => beside_mountain(at, 0.0, twist))
  )
}

// The angle that the mountain has turned through. As that grows, its near face moves to the left.
pub fn mountain_angle(tug: Tug, twist: Twist) -> F64 {
  twist.sign * to_pixels(tug.turn) / coil_radius
}

// The height of his body once it has gone through this angle from the tail's end of the coils.
fn coil_level(wound: F64, twist: Twist) -> F64 {
  waist.y + twist.sign * tilt * coil_radius * wound.cos() + coil_spacing * (1.0 - wound / tau)
}

fn around_mountain(twist: Twist) -> List<Place> {
  steps = 280
  List.filled_by(steps, step => {
    wound = coiled_angle * F64(steps - step) / F64(steps)
    place_at(twist.sign * (wound + pi / 2.0), coil_radius, coil_level(wound, twist))
  })
}

// One end of him, going to the right from the mountain. It levels off, and then curls up.
fn strand(length: F64, first_level: F64, free: F64, curl: F64) -> List<Point> {
  var points = List<Point>(), at = point(0.0, first_level)
  while at.x < length - free {
    x = min(at.x + path_step, length - free)
    at = point(x, mix(first_level, grip_level, ease(x, 0.0, 220.0)))
    points.push(at)
  }

  steps = 40
  for step in 1..=steps {
    at += heading(-curl * min(1.0, 1.4 * F64(step) / F64(steps))) * (free / F64(steps))
    points.push(at)
  }

  points
}

fn beside_mountain(at: Point, wound: F64, twist: Twist) -> Place {
  place_at(twist.sign * (wound + coil_radius.atan2(at.x)), coil_radius.hypot(at.x), at.y)
}

fn place_at(angle: F64, radius: F64, level: F64) -> Place {
  Place { angle, radius, drop: level - waist.y - radius * angle.sin() }
}
