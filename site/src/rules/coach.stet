// Watches the player's strokes, and says how to bring them nearer to the rhythm that's needed.
import ./rhythm { Rhythm }
import ./tug { pixel, ticks_per_second }

// A hand has only turned round once it has come back this far. Anything less is a tremor.
const tremor = 14 * pixel

// A stroke that takes longer than this was a rest.
const longest_stroke = 14 * ticks_per_second

const allowed_percent = 8

pub type Advice = longer | shorter | slower | quicker | steady

pub type Coach {
  pub readonly advice: Advice? = none,
  pub readonly strokes: Int = 0,
  pub readonly ticks: Int = 0,
  advised_at: Int = 0,
  last_turned_at: Int? = none,
  is_drawing: Bool = false,
  nearest: Int = 0,
  furthest: Int = 0,
}

pub fn Coach.new(draw: Int) -> Coach { Coach { nearest: draw } }

pub fn Coach.ticks_of_same_advice(self) -> Int { @ticks - @advised_at }

// Is told, on every tick, how far out Vasuki has been drawn.
pub fn Coach.watch(edit self, draw: Int, rhythm: Rhythm) {
  @ticks += 1
  if @last_turned_at is some(then) and @ticks - then > longest_stroke {
    @last_turned_at = none
    @advice = none
  }

  if @is_drawing {
    @furthest = max(@furthest, draw)
    if draw < @furthest - tremor { @end_stroke(draw, rhythm) }
  } else {
    @nearest = min(@nearest, draw)
    @furthest = draw
    @is_drawing = draw > @nearest + tremor
  }
}

fn Coach.end_stroke(edit self, draw: Int, rhythm: Rhythm) {
  if @last_turned_at is some(then) {
    advice = judge(@furthest - @nearest, @ticks - then, rhythm)
    if @advice != advice { @advised_at = @ticks }
    @advice = advice
  }

  @strokes += 1
  @last_turned_at = @ticks
  @is_drawing = false
  @nearest = draw
}

// Of two faults, only the worse is mentioned.
fn judge(length: Int, period: Int, rhythm: Rhythm) -> Advice {
  too_long = 100 * length / (rhythm.length * pixel) - 100
  too_slow = 100 * period / rhythm.period - 100
  if max(too_long.abs(), too_slow.abs()) <= allowed_percent { return :steady }
  if too_long.abs() > too_slow.abs() {
    return if too_long > 0 { :shorter } else { :longer }
  }

  if too_slow > 0 { :quicker } else { :slower }
}
