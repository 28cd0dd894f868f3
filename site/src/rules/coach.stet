// Watches the player's strokes, and chooses what to say to bring them nearer to the rhythm that's
// needed. words.stet has the wording.
import ./churn { Churn, meetings_to_raise }
import ./rhythm { Rhythm }
import ./tug { longest_draw, longest_frame, pixel, ticks_per_second }

// A hand has only turned round once it has come back this far. That's less than the warm-up's
// tremble on purpose, so that strokes which are too small to win anything still get help.
const least_turn = 14 * pixel

// A hand that stays this near to one spot is keeping still.
const drift = 2 * pixel

// A hand has left off if it keeps still for this long.
const longest_pause = 14 * ticks_per_second

// So has one that moves about, and makes no stroke. This lets one of 30 seconds end a little late.
const longest_stroke = 31 * ticks_per_second

// Whatever is called steady has to raise the treasure, so this is less than the holes forgive.
const allowed_percent = 6

// A stroke is uneven if it goes one way, or is paused, for this percentage of its time. They're a
// little under two thirds and a third, since a pointer is only heard from once in each frame.
const lopsided_percent = 63
const paused_percent = 31

const shortest_pause = ticks_per_second / 10

// Strokes of the right length and pace can only miss for longer than this if they're uneven.
const longest_praise = 12 * ticks_per_second

pub type Advice = longer | shorter | slower | quicker | smoother | evener | evener_key | steady

// What's said under the clue.
pub type Hint = met_once | met_twice | how_to_stroke | advice(Advice)

pub type Coach {
  pub readonly advice: Advice? = none,
  // How many strokes the player has tried for this treasure. Enough of them light the lamp.
  pub readonly tries: Int = 0,
  pub readonly ticks: Int = 0,
  advised_at: Int = 0,
  last_turned_at: Int? = none,
  is_by_key: Bool = false,
  is_drawing: Bool = false,
  nearest: Int = 0,
  furthest: Int = 0,
  // Vasuki stops at each end of his reach, but the hand can run on.
  hand_nearest: Int = 0,
  hand_furthest: Int = 0,
  left_nearest_at: Int = 0,
  left_furthest_at: Int = 0,
  still_at: Int = 0,
  still_since: Int = 0,
  last_rested_at: Int = 0,
  // How long the pointer has stayed at each spot of this stroke.
  stays: List<Int> = [],
}

pub fn Coach.new(draw: Int) -> Coach { Coach { nearest: draw } }

pub fn Coach.hint(self, churn: Churn) -> Hint {
  lately = about_a_stroke(churn.rhythm())

  // A wrong stroke can make the holes meet in passing, so a meeting says nothing about the rhythm.
  met = churn.meetings % meetings_to_raise
  if met > 0 and churn.ticks_since_meeting < lately {
    return if met == 1 { :met_once } else { :met_twice }
  }

  advice = @advice else return :how_to_stroke
  is_stuck = min(@ticks - @advised_at, churn.ticks_since_meeting) > longest_praise
  :advice(if advice == :steady and is_stuck { @advice_if_uneven(lately) } else { advice })
}

// How long a meeting is news, and a rest is held against the hand.
fn about_a_stroke(rhythm: Rhythm) -> Int { rhythm.period * 5 / 4 }

fn Coach.has_rested(self, rhythm: Rhythm) -> Bool { @has_rested_within(about_a_stroke(rhythm)) }

fn Coach.has_rested_within(self, ticks: Int) -> Bool { @ticks - @last_rested_at < ticks }

// What to tell a hand that has been uneven for the last so many ticks.
fn Coach.advice_if_uneven(self, ticks: Int) -> Advice {
  // The key has a speed of its own, and has to rest at each flag.
  if @is_by_key { return :evener_key }
  if @has_rested_within(ticks) { :smoother } else { :evener }
}

// Is told, on every tick, how far out Vasuki has been drawn, and how far out the hand is.
pub fn Coach.watch(edit self, draw: Int, hand: Int, rhythm: Rhythm, is_by_key: Bool = false) {
  @ticks += 1
  @is_by_key = is_by_key
  if @has_left_off() {
    @last_turned_at = none
    @advice = none
  }

  @watch_for_rest(hand, rhythm)
  if @is_drawing {
    @furthest = max(@furthest, draw)
    @hand_furthest = max(@hand_furthest, hand)
    if hand == @hand_furthest { @left_furthest_at = @ticks }
    if draw < @furthest - least_turn { @end_stroke(draw, rhythm) }
  } else {
    @nearest = min(@nearest, draw)
    @furthest = draw
    @hand_nearest = min(@hand_nearest, hand)
    if hand == @hand_nearest { @left_nearest_at = @ticks }
    @hand_furthest = hand
    @left_furthest_at = @ticks
    @is_drawing = draw > @nearest + least_turn
  }
}

fn Coach.has_left_off(self) -> Bool {
  then = @last_turned_at else return false
  @ticks - @still_since >= longest_pause or @ticks - then > longest_stroke
}

// A hand that slows into a flag is all but still there, but for less than an eighth of a stroke.
fn Coach.watch_for_rest(edit self, hand: Int, rhythm: Rhythm) {
  if (hand - @still_at).abs() > drift {
    if not @is_by_key and @last_turned_at is not none { @stays.push(@ticks - @still_since) }
    @still_at = hand
    @still_since = @ticks
  }

  if @ticks - @still_since > rhythm.period / 8 { @last_rested_at = @ticks }
}

fn Coach.end_stroke(edit self, draw: Int, rhythm: Rhythm) {
  if @last_turned_at is some(then) {
    advice = @judge_stroke(@ticks - then, rhythm)
    if @advice != advice { @advised_at = @ticks }
    @advice = advice
  }

  @tries += 1
  @last_turned_at = @ticks
  @is_drawing = false
  @nearest = draw
  @hand_nearest = draw
  @left_nearest_at = @ticks
  @stays.clear()
}

fn Coach.judge_stroke(self, period: Int, rhythm: Rhythm) -> Advice {
  advice = judge(@furthest - @nearest, period, rhythm)
  if advice == :steady and @has_run_on(rhythm) { return :shorter }

  // An uneven hand can turn before Vasuki has caught up, and then the length isn't what's wrong.
  if advice != :steady and judge(@length_asked(rhythm), period, rhythm) != :steady { return advice }
  if 100 * ticks_paused(@stays) >= paused_percent * period { return :smoother }
  if @is_lopsided(period) { @advice_if_uneven(period) } else { advice }
}

// The key always makes for the other flag.
fn Coach.length_asked(self, rhythm: Rhythm) -> Int {
  if @is_by_key { return rhythm.length * pixel }
  min(@hand_furthest, longest_draw) - max(@hand_nearest, 0)
}

// A wait at a flag counts with the way there, so for the key this compares held with released.
fn Coach.is_lopsided(self, period: Int) -> Bool {
  way_out = @left_furthest_at - @left_nearest_at
  100 * max(way_out, period - way_out) >= lopsided_percent * period
}

// Even a moving pointer stays put until the next frame, or for up to three as it turns. The
// shortest stay shows how long a frame is, unless it's too long to be one.
fn ticks_paused(stays: [Int]) -> Int {
  frame = stays.filter(stay => stay <= longest_frame).min() else 0
  stays.filter(stay => stay >= shortest_pause and stay > frame * 7 / 2).sum()
}

// Whether Vasuki had to wait at an end of his reach for a hand that was still moving.
fn Coach.has_run_on(self, rhythm: Rhythm) -> Bool {
  percent_over(@hand_furthest - @hand_nearest, rhythm.length * pixel) > allowed_percent
    and not @has_rested(rhythm)
}

// Of two faults, only the worse is mentioned.
fn judge(length: Int, period: Int, rhythm: Rhythm) -> Advice {
  too_long = percent_over(length, rhythm.length * pixel)
  too_slow = percent_over(period, rhythm.period)
  if max(too_long.abs(), too_slow.abs()) <= allowed_percent { return :steady }
  if too_long.abs() > too_slow.abs() {
    return if too_long > 0 { :shorter } else { :longer }
  }

  if too_slow > 0 { :quicker } else { :slower }
}

fn percent_over(played: Int, needed: Int) -> Int { 100 * played / needed - 100 }
