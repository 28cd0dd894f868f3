// Helpers for tests that churn.
import ./churn { Churn }
import ./rhythm { Rhythm }
import ./treasure { Treasure }

pub fn after_strokes(take churn: Churn, rhythm: Rhythm, strokes: Int) -> Churn {
  for tick in 0..strokes * rhythm.period { churn = churn.after_tick(rhythm.draw_at(tick)) }
  churn
}

// A churning in which the search for this treasure has just begun.
pub fn seeking(treasure: Treasure) -> Churn {
  var churn = Churn()
  for tick in 0..100_000 {
    match churn.phase() {
      :seeking(sought) if sought == treasure => return churn
      :seeking(sought) => churn = churn.after_tick(sought.rhythm().draw_at(tick))
      else => churn = churn.after_tick(0)
    }
  }

  panic("the {treasure.name} was never reached")
}
