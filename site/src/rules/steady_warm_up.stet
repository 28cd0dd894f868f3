// The part of steady_hand.stet's proof which shows that a steady hand always gets through the
// warm-up, whatever it did before. The page never runs this file.
//
// He reaches a flag at each half stroke. So he never keeps still for a whole one, and each flag
// takes the warm-up a stage further.
import ./cut { rehearsed }
import ./rhythm { Manner, Rhythm }
import ./telling { Telling }
import ./treasure { Treasure }
import ./tug { fastest_haul, longest_draw, pixel }
import ./warm_up { Draw, WarmUp }

// Every rhythm takes him at least this near, and this far.
const near = 10 * pixel
const far = 110 * pixel

// Whether he's at the flag that he should reach after so many half strokes.
spec fn is_at_flag(draw: Int, halves: Int) -> Bool {
  if halves % 2 == 0 { draw <= near } else { draw >= far }
}

// What's known of the warm-up after so many ticks of a rhythm.
pub spec fn is_on_course(warm_up: WarmUp, rhythm: Rhythm, ticks: Int) -> Bool {
  claim if result and ticks >= 5 * (rhythm.period / 2) { warm_up.is_done() }

  half = rhythm.period / 2
  has_got_to(warm_up, half, ticks / half, ticks % half)
}

// It's `since` ticks after the flag that ended so many half strokes.
spec fn has_got_to(warm_up: WarmUp, half: Int, halves: Int, since: Int) -> Bool {
  size = warm_up.stillness.size

  // The stillness may reach back to the last flag, but never to the one before.
  (halves < 1 or not (0 <= since < size) or is_at_flag(warm_up.stillness[size - 1 - since], halves))
    and (halves < 2 or size <= half + since)
    and match warm_up.stage {
      :undrawn(nearest) => halves < 2 or (halves == 2 and nearest <= near)
      :drawn(furthest) => halves < 3 or (halves == 3 and furthest >= far)
      :back(nearest) => halves < 4 or (halves == 4 and nearest <= near)
      :drawn_again => true
    }
}

pub proof fn stays_on_course(
  warm_up: WarmUp,
  telling: Telling,
  treasure: Treasure,
  manner: Manner,
  ticks: Int,
) {
  spec rhythm = telling.rhythm(treasure)
  spec draw = rehearsed(rhythm, manner, ticks + 1).0.turn

  require 0 <= ticks < 10_000 and is_on_course(warm_up, rhythm, ticks)

  claim is_on_course(warm_up.after_tick(draw, rhythm.period), rhythm, ticks + 1)

  every_rhythm_is_followed()
  prove Telling.all[Int(telling)] == telling
    and Treasure.all[Int(treasure)] == treasure
    and Manner.all[Int(manner)] == manner
  prove is_followed(rhythm, manner)
  keeps_up(rhythm, manner, ticks)
  half = rhythm.period / 2
  if ticks % half == half - 1 {
    place_in_stroke(ticks, half)
    reaches_flag(warm_up, rhythm.period, ticks / half, draw)
  } else {
    // He's still between the same two flags.
    prove (ticks + 1) % half == ticks % half + 1 and (ticks + 1) / half == ticks / half
  }
}

proof fn place_in_stroke(ticks: Int, half: Int) {
  require ticks >= 0 and half >= 1

  claim ticks % (2 * half) == ticks % half + (if ticks / half % 2 == 0 { 0 } else { half })
}

proof fn reaches_flag(warm_up: WarmUp, period: Int, halves: Int, draw: Draw) {
  require 2 <= period <= 2000 and halves >= 0 and is_at_flag(draw, halves + 1)
  require has_got_to(warm_up, period / 2, halves, period / 2 - 1)

  claim has_got_to(warm_up.after_tick(draw, period), period / 2, halves + 1, 0)

  // The last flag is more than a tremble away, so the stillness is cut short.
  size = warm_up.stillness.size
  prove if halves >= 1 and size >= period / 2 {
    (draw - warm_up.stillness[size - period / 2]).abs() >= far - near
  }
}

// Whether a hand goes from flag to flag, and never faster than he can follow.
spec fn is_followed(rhythm: Rhythm, manner: Manner) -> Bool {
  rhythm.period % 2 == 0
    and rhythm.draw_at(0, manner: manner) == 0
    and rhythm.draw_at(rhythm.period / 2 - 1, manner: manner) >= far
    and rhythm.draw_at(rhythm.period - 1, manner: manner) <= near
    and every tick in 0..rhythm.period {
      0 <= rhythm.draw_at(tick, manner: manner) <= longest_draw
        and (rhythm.draw_at(tick + 1, manner: manner) - rhythm.draw_at(tick, manner: manner)).abs()
          <= fastest_haul
    }
}

// The prover can't reason about a cosine. This lemma has no inputs, so it works each one out.
proof fn every_rhythm_is_followed() {
  claim every telling in Telling.all {
    every treasure in Treasure.all {
      every manner in Manner.all { is_followed(telling.rhythm(treasure), manner) }
    }
  }
}

proof fn keeps_up(rhythm: Rhythm, manner: Manner, tick: Int) {
  require 0 <= tick < 10_000 and is_followed(rhythm, manner)

  claim rehearsed(rhythm, manner, tick + 1).0.turn
    == rhythm.draw_at(tick % rhythm.period, manner: manner)

  repeats(rhythm, manner, tick, tick % rhythm.period)
  if tick > 0 {
    keeps_up(rhythm, manner, tick - 1)
    repeats(rhythm, manner, tick, (tick - 1) % rhythm.period + 1)
  }
}

proof fn repeats(rhythm: Rhythm, manner: Manner, a: Int, b: Int) {
  require 0 <= a <= 10_000 and 0 <= b <= 10_000 and a % rhythm.period == b % rhythm.period

  claim rhythm.draw_at(a, manner: manner) == rhythm.draw_at(b, manner: manner)
}
