import math { tau }
import ./tug { pixel, ticks_per_second }

// A stroke goes out and back. Its length is in pixels, and its period in ticks.
pub data Rhythm { length: Int, period: Int } where 1 <= length <= 1000 and 2 <= period <= 2000

pub fn rhythm(length: Int, milliseconds: Int) -> Rhythm {
  Rhythm { length, period: milliseconds * ticks_per_second / 1000 }
}

// A steady hand may slow into each flag, as the lamp does, or keep one even speed.
pub type Manner = slowing | even

// How far out a hand that keeps this rhythm is, `tick` ticks after it set off from rest.
pub fn Rhythm.draw_at(self, tick: Int, manner: Manner = :slowing) -> Int {
  phase = F64(tick % @period) / F64(@period)
  share = match manner {
    :slowing => (1.0 - (tau * phase).cos()) / 2.0
    :even => 2.0 * min(phase, 1.0 - phase)
  }

  (F64(@length * pixel) * share).to_int_clamped()
}

test "an even hand covers the same distance in each eighth of a stroke" {
  draws = List.filled_by(9, eighth => rhythm(220, 4000).draw_at(60 * eighth, manner: :even))
  expect draws.map(draw => draw / pixel) == [0, 55, 110, 165, 220, 165, 110, 55, 0]
}
