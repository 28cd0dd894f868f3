// Points on the stage are in its own pixels. The middle of the sea is at (0, 0), and y points down.
import vectors { Vec2 }

pub type Point = Vec2<F64>

pub fn point(x: F64, y: F64) -> Point { Point { x, y } }

pub fn heading(angle: F64) -> Point { point(angle.cos(), angle.sin()) }

pub fn angle_of(offset: Point) -> F64 { offset.y.atan2(offset.x) }

// Goes straight from one point toward another, but no further than `reach`.
pub fn step_toward(from: Point, to: Point, reach: F64) -> Point {
  from + (to - from).normalize_or_zero() * min((to - from).length(), reach)
}

pub fn mix(from: F64, to: F64, share: F64) -> F64 { from + (to - from) * share }

// Climbs smoothly from 0 to 1 as `value` goes from `start` to `end`.
pub fn ease(value: F64, start: F64, end: F64) -> F64 {
  share = ((value - start) / (end - start)).clamp(0.0, 1.0)
  share * share * (3.0 - 2.0 * share)
}
