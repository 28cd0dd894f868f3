// The sea of milk is a stack of paper rings. The mountain drags the innermost for as long as it
// turns, and every other ring is dragged by its inner neighbor. Each lags a little behind what
// drags it, so a quick stroke is undone before it has traveled far, and a slow one isn't.
import ./tug { fastest_draw }

pub const ring_count = 9

// In each tick, a ring makes up one part in this many of its distance from what drags it.
pub const lag = 50

// No ring ever turns further than this, since the mountain can only spin so fast.
pub const widest_turn = fastest_draw * lag

// How far each ring has turned from where it rests, from the innermost out.
pub type Sea { pub readonly turns: List<Int> }
  claim @turns.size == ring_count
  claim every ring in 0..ring_count { -widest_turn <= @turns[ring] <= widest_turn }

pub fn Sea.still() -> Sea { Sea { turns: List.filled(ring_count, 0) } }

// The sea after a tick in which the mountain turned by `spin`.
pub fn Sea.stirred(self, spin: Int) -> Sea {
  require -fastest_draw <= spin <= fastest_draw

  claim never panics

  // The innermost ring goes as far as the mountain does, and slips back by a share of its own turn,
  // to within one unit.
  claim (result.turns[0] - (@turns[0] + spin - @turns[0] / lag)).abs() <= 1

  // So it only gets further from rest while the mountain turns that way, and never outruns it.
  claim min(@turns[0], 0) + min(spin, 0) <= result.turns[0] <= max(@turns[0], 0) + max(spin, 0)

  // The sea never starts to move by itself.
  claim if self == Sea.still() { (result == self) == (spin == 0) }

  // Any other ring only ever moves toward its inner neighbor, and never overtakes it.
  claim every ring in 1..ring_count {
    min(@turns[ring], @turns[ring - 1]) <= result.turns[ring] <= max(@turns[ring], @turns[ring - 1])
  }

  // It does move, unless the two are all but level.
  claim every ring in 1..ring_count {
    (@turns[ring - 1] - @turns[ring]).abs() < lag or result.turns[ring] != @turns[ring]
  }

  Sea { turns: List.filled_by(ring_count, ring => dragged(@turns[ring], @leader(ring, spin))) }
}

// Nothing but the mountain moves the innermost ring, whatever the others are doing.
pub proof fn innermost_feels_only_the_mountain(a: Sea, b: Sea, spin: Int) {
  require -fastest_draw <= spin <= fastest_draw and a.turns[0] == b.turns[0]

  claim a.stirred(spin).turns[0] == b.stirred(spin).turns[0]
}

// Nothing but its inner neighbor moves any other ring, whatever the mountain is doing.
pub proof fn ring_feels_only_its_neighbor(a: Sea, b: Sea, a_spin: Int, b_spin: Int, ring: Int) {
  require -fastest_draw <= a_spin <= fastest_draw and -fastest_draw <= b_spin <= fastest_draw
  require 1 <= ring < ring_count
  require a.turns[ring] == b.turns[ring] and a.turns[ring - 1] == b.turns[ring - 1]

  claim a.stirred(a_spin).turns[ring] == b.stirred(b_spin).turns[ring]
}

// Where a ring is being dragged to.
fn Sea.leader(self, ring: Int, spin: Int) -> Int {
  if ring == 0 { spin * lag } else { @turns[ring - 1] }
}

fn dragged(turn: Int, leader: Int) -> Int { turn + (leader - turn) / lag }

// The distance from the mountain's axis to the middle of a ring, in ring widths.
pub fn radius(ring: Int) -> Int { ring + 3 }

// How far the worst ring's holes are from where they'd be in `other`. The same turn carries a hole
// further on a wider ring.
pub fn Sea.distance_to(self, other: Sea) -> Int {
  claim every ring in 0..ring_count { @gap(other, ring) <= result }
  claim result == 0 or any ring in 0..ring_count { @gap(other, ring) == result }

  var widest = 0
  for ring in 0..ring_count { widest = max(widest, @gap(other, ring)) }
  widest
}

pub fn Sea.gap(self, other: Sea, ring: Int) -> Int {
  (@turns[ring] - other.turns[ring]).abs() * radius(ring)
}
