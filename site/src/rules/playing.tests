// Helpers that the tests of the rules share.
import ./churn { Churn }
import ./rhythm { Rhythm }
import ./serpent { Serpent }
import ./treasure { Treasure }
import ./tug { pixel }

pub fn after_strokes(take churn: Churn, rhythm: Rhythm, strokes: Int) -> Churn {
  for tick in 0..strokes * rhythm.period { churn = churn.after_tick(rhythm.draw_at(tick)) }
  churn
}

// One stroke out and back, in pixels and ticks. It shares no code with the rhythms that it tests.
pub data Stroke { length: F64, ticks: Int }

pub fn even_stroke(length: Int, milliseconds: Int) -> Stroke {
  Stroke { length: F64(length), ticks: milliseconds * 120 / 1000 }
}

pub fn Stroke.pixels_at(self, tick: Int) -> F64 {
  @length * 2.0 * F64(min(tick, @ticks - tick)) / F64(@ticks)
}

pub fn raises(treasure: Treasure, strokes: [Stroke]) -> Bool {
  var churn = seeking(treasure)
  for stroke in strokes {
    for tick in 0..stroke.ticks {
      churn = churn.after_tick((stroke.pixels_at(tick) * F64(pixel)).to_int_clamped())
    }
  }

  churn.raised().has(treasure)
}

// A churning in which the search for this treasure has just begun.
pub fn seeking(treasure: Treasure) -> Churn {
  var churn = Churn()
  for tick in 0..100_000 {
    match churn.phase() {
      :seeking(sought) if sought == treasure => return churn
      :seeking(sought) => churn = churn.after_tick(sought.rhythm().draw_at(tick))
      else => churn = churn.after_tick(0)
    }
  }

  panic("the {treasure.name} was never reached")
}

// Whether he has all of his 127 links, and each is 20 pixels long.
pub fn is_whole(serpent: Serpent) -> Bool {
  joints = serpent.joints
  links =
    List.filled_by(joints.size - 1, i => (joints[i + 1].position - joints[i].position).length())
  links.size == 127 and links.all(length => (length - 20.0).abs() < 0.000001)
}
