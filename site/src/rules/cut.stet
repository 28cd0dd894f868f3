// How each treasure's picture is cut out of the rings, by rehearsing its rhythm on a still sea.
import ./rhythm { Manner, Rhythm }
import ./sea { Sea }
import ./telling { Telling }
import ./treasure { Treasure }
import ./tug { Tug, pixel, ticks_per_second }

// The holes have met if the sea is within this distance of where they were cut.
pub const tolerance = 38 * pixel

// After this many ticks of the same strokes, the sea has forgotten whatever came before them.
pub const settling_ticks = 6000

// How the rings lie when their holes make a treasure's picture. The same rhythm leaves them in
// different places for each manner, and a tolerance wide enough to span both would let wrong
// rhythms in. A hand that's between the two comes near one or the other.
pub data Cut { slowing: Sea, even: Sea }

pub fn Cut.distance_from(self, milk: Sea) -> Int {
  min(milk.distance_to(@slowing), milk.distance_to(@even))
}

// A treasure is cut out of the rings as they lie at the far end of a stroke, once they have settled
// into its rhythm. That's why keeping the rhythm brings its holes back together.
pub fn cut_for(telling: Telling, treasure: Treasure) -> Cut {
  rhythm = telling.rhythm(treasure)
  Cut {
    slowing: rehearse(rhythm, :slowing, ticks_to_cut(telling, treasure, :slowing)).1,
    even: rehearse(rhythm, :even, ticks_to_cut(telling, treasure, :even)).1,
  }
}

pub fn ticks_to_cut(telling: Telling, treasure: Treasure, manner: Manner) -> Int {
  claim settling_ticks <= result < 59 * ticks_per_second

  period = telling.rhythm(treasure).period
  far_end = settling_ticks.ceil_div(period) * period + period / 2

  // Until an even hand turns, the sea can't tell it from the middle of a much slower stroke. So its
  // cut is made just after the turn.
  if manner == :even { far_end + period / 30 } else { far_end }
}

// The tug and the sea after a rhythm has been kept for a time, starting from rest.
fn rehearse(rhythm: Rhythm, manner: Manner, ticks: Int) -> (Tug, Sea) {
  require ticks >= 0

  claim result == rehearsed(rhythm, manner, ticks)

  var serpent = Tug(), milk = Sea.still()
  for tick in 0..ticks {
    invariant (serpent, milk) == rehearsed(rhythm, manner, tick)

    pulled = serpent.pulled(rhythm.draw_at(tick, manner: manner))
    milk = milk.stirred(pulled.turn - serpent.turn)
    serpent = pulled
  }

  (serpent, milk)
}

// This says the same as `rehearse`, a tick at a time, in a form that a proof can follow.
pub spec fn rehearsed(rhythm: Rhythm, manner: Manner, ticks: Int) -> (Tug, Sea) {
  if ticks <= 0 or ticks > Int.max_value() { return (Tug(), Sea.still()) }
  (serpent, milk) = rehearsed(rhythm, manner, ticks - 1)
  pulled = serpent.pulled(rhythm.draw_at(ticks - 1, manner: manner))
  (pulled, milk.stirred(pulled.turn - serpent.turn))
}
