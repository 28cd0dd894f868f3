// When the hand keeps still, and for how long, as the coach measures it.
import ./rhythm { Rhythm }
import ./tug { longest_frame, pixel, ticks_per_second }

// A hand that stays this near to one spot is keeping still.
const drift = 2 * pixel

const shortest_pause = ticks_per_second / 10

pub type Pauses {
  still_at: Int = 0,
  pub readonly still_since: Int = 0,
  pub readonly last_rested_at: Int = 0,
  // How long the pointer has stayed at each spot of this stroke.
  stays: List<Int> = [],
}

pub fn Pauses.new() -> Pauses { Pauses {} }

pub fn Pauses.follow(edit self, hand: Int, now: Int, rhythm: Rhythm, is_judged: Bool) {
  if (hand - @still_at).abs() > drift {
    if is_judged { @stays.push(now - @still_since) }
    @still_at = hand
    @still_since = now
  }

  // A hand that slows into a flag is all but still there, but for less than an eighth of a stroke.
  if now - @still_since > rhythm.period / 8 { @last_rested_at = now }
}

pub fn Pauses.begin_stroke(edit self) { @stays.clear() }

// Even a moving pointer stays put until the next frame, or for up to three as it turns. The
// shortest stay shows how long a frame is, unless it's too long to be one.
pub fn Pauses.ticks_in_stroke(self) -> Int {
  frame = @stays.filter(stay => stay <= longest_frame).min() else 0
  @stays.filter(stay => stay >= shortest_pause and stay > frame * 7 / 2).sum()
}
