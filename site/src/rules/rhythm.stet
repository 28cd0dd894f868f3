import math { tau }
import ./tug { pixel, ticks_per_second }

// A stroke goes out and back. Its length is in pixels, and its period in ticks.
pub data Rhythm { length: Int, period: Int } where 1 <= length <= 1000 and 2 <= period <= 2000

pub fn rhythm(length: Int, milliseconds: Int) -> Rhythm {
  Rhythm { length, period: milliseconds * ticks_per_second / 1000 }
}

// How far out a hand that keeps this rhythm is, `tick` ticks after it set off from rest.
pub fn Rhythm.draw_at(self, tick: Int) -> Int {
  phase = F64(tick % @period) / F64(@period)
  (F64(@length * pixel) * (1.0 - (tau * phase).cos()) / 2.0).to_int_clamped()
}
