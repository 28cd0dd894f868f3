// Watches the player's strokes, and says how to bring them nearer to the rhythm that's needed.
import ./rhythm { Rhythm }
import ./tug { pixel, ticks_per_second }

// A hand has only turned round once it has come back this far. Anything less is a tremor.
const tremor = 14 * pixel

// A hand that stays this near to one spot is keeping still.
const drift = 2 * pixel

// A stroke that takes longer than this was a rest.
const longest_stroke = 14 * ticks_per_second

// Whatever is called steady has to raise the treasure, so this is less than the holes forgive.
const allowed_percent = 6

pub type Advice = longer | shorter | slower | quicker | steady

pub type Coach {
  pub readonly advice: Advice? = none,
  pub readonly strokes: Int = 0,
  pub readonly ticks: Int = 0,
  advised_at: Int = 0,
  last_turned_at: Int? = none,
  is_drawing: Bool = false,
  nearest: Int = 0,
  furthest: Int = 0,
  // Vasuki stops at each end of his reach, but the hand can run on.
  hand_nearest: Int = 0,
  hand_furthest: Int = 0,
  still_at: Int = 0,
  still_since: Int = 0,
  last_rested_at: Int = 0,
}

pub fn Coach.new(draw: Int) -> Coach { Coach { nearest: draw } }

pub fn Coach.ticks_of_same_advice(self) -> Int { @ticks - @advised_at }

// Whether the hand has rested within about the last stroke.
pub fn Coach.has_rested(self, rhythm: Rhythm) -> Bool {
  @ticks - @last_rested_at < rhythm.period * 5 / 4
}

// Is told, on every tick, how far out Vasuki has been drawn, and how far out the hand is.
pub fn Coach.watch(edit self, draw: Int, hand: Int, rhythm: Rhythm) {
  @ticks += 1
  @watch_for_rest(hand, rhythm)
  if @last_turned_at is some(then) and @ticks - then > longest_stroke {
    @last_turned_at = none
    @advice = none
  }

  if @is_drawing {
    @furthest = max(@furthest, draw)
    @hand_furthest = max(@hand_furthest, hand)
    if draw < @furthest - tremor { @end_stroke(draw, rhythm) }
  } else {
    @nearest = min(@nearest, draw)
    @furthest = draw
    @hand_nearest = min(@hand_nearest, hand)
    @hand_furthest = hand
    @is_drawing = draw > @nearest + tremor
  }
}

// A hand that slows into a flag is all but still there, but for less than an eighth of a stroke.
fn Coach.watch_for_rest(edit self, hand: Int, rhythm: Rhythm) {
  if (hand - @still_at).abs() > drift {
    @still_at = hand
    @still_since = @ticks
  }

  if @ticks - @still_since > rhythm.period / 8 { @last_rested_at = @ticks }
}

fn Coach.end_stroke(edit self, draw: Int, rhythm: Rhythm) {
  if @last_turned_at is some(then) {
    var advice = judge(@furthest - @nearest, @ticks - then, rhythm)
    if advice == :steady and @has_run_on(rhythm) { advice = :shorter }
    if @advice != advice { @advised_at = @ticks }
    @advice = advice
  }

  @strokes += 1
  @last_turned_at = @ticks
  @is_drawing = false
  @nearest = draw
  @hand_nearest = draw
}

// Whether Vasuki had to wait at an end of his reach for a hand that was still moving.
fn Coach.has_run_on(self, rhythm: Rhythm) -> Bool {
  percent_over(@hand_furthest - @hand_nearest, rhythm.length * pixel) > allowed_percent
    and not @has_rested(rhythm)
}

// Of two faults, only the worse is mentioned.
fn judge(length: Int, period: Int, rhythm: Rhythm) -> Advice {
  too_long = percent_over(length, rhythm.length * pixel)
  too_slow = percent_over(period, rhythm.period)
  if max(too_long.abs(), too_slow.abs()) <= allowed_percent { return :steady }
  if too_long.abs() > too_slow.abs() {
    return if too_long > 0 { :shorter } else { :longer }
  }

  if too_slow > 0 { :quicker } else { :slower }
}

fn percent_over(played: Int, needed: Int) -> Int { 100 * played / needed - 100 }
