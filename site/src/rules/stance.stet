// How one member of a team stands. He faces right, toward the mountain, and his points are measured
// from the ground below the place where he holds the serpent.
import math { pi }
import ./coils { free_neck, free_tail, grip_level }
import ./plane { Point, ease, heading, point }
import ./tug { Tug, to_pixels }

// `facing` is 1 for the team that faces right.
pub table Team | facing: F64 {
  asuras       | 1.0
  devas        | -1.0
}

const spacing = 86.0
const stride = 52.0
const back_length = 66.0

// How far from the mountain a member of a team holds on. The one of rank 0 is nearest the end.
pub fn Team.grip_distance(self, tug: Tug, rank: Int) -> F64 {
  furthest = match self {
    :asuras => to_pixels(tug.neck) - free_neck - 76.0
    :devas => to_pixels(tug.tail) - free_tail - 58.0
  }

  furthest - spacing * F64(rank)
}

pub data Limb { root: Point, joint: Point, end: Point }

// The far arm and leg come first.
pub data Stance { hip: Point, neck: Point, lean: F64, arms: List<Limb>, legs: List<Limb> }

// `hold` goes from 0, with his palms together, to 1, with the serpent in his hands. `effort` goes
// from -1, as he's dragged forward, to 1, as he hauls back.
pub fn stance(grip_distance: F64, hold: F64, effort: F64) -> Stance {
  lean = hold * (0.36 + 0.22 * effort)
  hip = point(-36.0 - 12.0 * lean, -103.0 + hold * (13.0 + 5.0 * effort.abs()))
  up = heading(-pi / 2.0 - lean)
  shoulder = hip + up * (back_length - 18.0)
  palms = shoulder + point(36.0, 2.0)
  arms =
    [10.0, -14.0].map(x => limb(shoulder, palms.mix(point(x, grip_level - 5.0), hold), 38.0, 1.0))
  legs = [(-26.0, 0.5), (24.0, 0.0)].map(((x, phase)) => {
    foot = point(-34.0 + x * (0.4 + 0.6 * hold), -9.0) + step(grip_distance, phase, effort) * hold
    limb(hip, foot, 48.0, -1.0)
  })

  Stance { hip, neck: hip + up * back_length, lean, arms, legs }
}

// A foot stays dug in while he moves over it, and then catches up in one quick step.
fn step(grip_distance: F64, phase: F64, effort: F64) -> Point {
  through = (grip_distance / stride + phase).floor_mod(1.0)
  swing = ease(through, 0.6, 1.0)
  point(stride * (through - swing - 0.3), -13.0 * (pi * swing).sin() * min(1.0, 4.0 * effort.abs()))
}

// Two bones of the same length, whose joint bends to one side or the other.
fn limb(root: Point, end: Point, bone: F64, side: F64) -> Limb {
  half = (end - root) / 2.0
  bend = max(bone * bone - half.length_squared(), 0.0).sqrt()
  Limb { root, joint: root + half + half.perpendicular().normalize_or_zero() * (side * bend), end }
}
