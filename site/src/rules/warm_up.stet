// The warm-up, which tells churning from a lone stroke. Holes count only once it's done: Vasuki has
// been drawn out, has come back, and is drawn out again, with no rest on the way.
//
// The coach follows his strokes too, but only for the advice and the lamp. The two differ on
// purpose. The coach heeds smaller moves (swing.stet), and its count of tries outlasts a rest.
import ./tug { longest_draw, pixel }

// A move of up to this much is neither a way out nor a way back, and is keeping still. On the
// smallest phone it's ten of the screen's pixels.
const tremble = 20 * pixel

pub type Draw = Int where 0 <= it <= longest_draw

// How far he has got toward a second stroke, and the place that he'd turn round from.
pub type Stage = undrawn(nearest: Draw) | drawn(furthest: Draw) | back(nearest: Draw) | drawn_again

pub type WarmUp {
  pub readonly stage: Stage,
  // How far out he was in each of the latest ticks, for as long as those are within a tremble.
  pub readonly stillness: List<Draw>,
}

pub fn WarmUp.new(draw: Draw) -> WarmUp { WarmUp { stage: :undrawn(draw), stillness: [] } }

pub fn WarmUp.is_done(self) -> Bool { @stage == :drawn_again }

// The warm-up after a tick that leaves him `draw` out. It starts afresh once he has kept still for
// `period` ticks.
pub fn WarmUp.after_tick(self, draw: Draw, period: Int) -> WarmUp {
  moved_at = @stillness.find_last_where(earlier => (draw - earlier).abs() > tremble) else -1
  stillness = @stillness[moved_at + 1..] + [draw]
  if stillness.size >= period { return WarmUp(draw) }
  WarmUp { stage: @stage.after(draw), stillness }
}

fn Stage.after(self, draw: Draw) -> Stage {
  match self {
    :undrawn(nearest) if draw > nearest + tremble => :drawn(draw)
    :undrawn(nearest) => :undrawn(min(nearest, draw))
    :drawn(furthest) if draw < furthest - tremble => :back(draw)
    :drawn(furthest) => :drawn(max(furthest, draw))
    :back(nearest) if draw > nearest + tremble => :drawn_again
    :back(nearest) => :back(min(nearest, draw))
    :drawn_again => :drawn_again
  }
}
