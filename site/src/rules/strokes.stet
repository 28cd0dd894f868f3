// Tells churning from a lone stroke, by how Vasuki has moved since he last kept still.
import ./tug { longest_draw, pixel }

// A move of up to this much is neither a way out nor a way back, and is keeping still. On the
// smallest phone it's ten of the screen's pixels.
const tremble = 20 * pixel

pub type Draw = Int where 0 <= it <= longest_draw

// How far he has got toward a second stroke, and the place that he'd turn round from.
pub type Stage = undrawn(nearest: Draw) | drawn(furthest: Draw) | back(nearest: Draw) | drawn_again

pub type Strokes {
  pub readonly stage: Stage,
  // How far out he was in each of the latest ticks, for as long as those are within a tremble.
  pub readonly stillness: List<Draw>,
}

pub fn Strokes.new(draw: Draw) -> Strokes { Strokes { stage: :undrawn(draw), stillness: [] } }

pub fn Strokes.has_second_begun(self) -> Bool { @stage == :drawn_again }

// The strokes after a tick that leaves him `draw` out. They start afresh once he has kept still for
// `period` ticks.
pub fn Strokes.after_tick(self, draw: Draw, period: Int) -> Strokes {
  moved_at = @stillness.find_last_where(earlier => (draw - earlier).abs() > tremble) else -1
  stillness = @stillness[moved_at + 1..] + [draw]
  if stillness.size >= period { return Strokes(draw) }
  Strokes { stage: @stage.after(draw), stillness }
}

fn Stage.after(self, draw: Draw) -> Stage {
  match self {
    :undrawn(nearest) if draw > nearest + tremble => :drawn(draw)
    :undrawn(nearest) => :undrawn(min(nearest, draw))
    :drawn(furthest) if draw < furthest - tremble => :back(draw)
    :drawn(furthest) => :drawn(max(furthest, draw))
    :back(nearest) if draw > nearest + tremble => :drawn_again
    :back(nearest) => :back(min(nearest, draw))
    :drawn_again => :drawn_again
  }
}
