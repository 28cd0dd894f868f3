// Watches the player's strokes, and chooses what to say to bring them nearer to the rhythm that's
// needed. words.stet has the wording.
import ./churn { Churn, meetings_to_raise }
import ./pauses { Pauses }
import ./rhythm { Rhythm }
import ./swing { Swing }
import ./tug { pixel, ticks_per_second }

// A hand has left off if it keeps still for this long.
const longest_pause = 14 * ticks_per_second

// So has one that moves about, and makes no stroke. This lets one of 30 seconds end a little late.
const longest_stroke = 31 * ticks_per_second

// Whatever is called steady has to raise the treasure, so this is less than the holes forgive.
const allowed_percent = 6

// A stroke is uneven if it goes one way, or is paused, for this percentage of its time. They're a
// little under two thirds and a third, since a pointer is only heard from once in each frame.
const lopsided_percent = 63
const paused_percent = 31

// Strokes of the right length and pace can only miss for longer than this if they're uneven.
const longest_praise = 12 * ticks_per_second

pub type Advice = longer | shorter | slower | quicker | smoother | evener | evener_key | steady

// What's said under the clue.
pub type Hint = met_once | met_twice | how_to_stroke | advice(Advice)

pub type Coach {
  pub readonly advice: Advice? = none,
  // How many strokes the player has tried for this treasure. Enough of them light the lamp.
  pub readonly tries: Int = 0,
  // How long it has watched. Its other times, and those of the swing and the pauses, go by this.
  ticks: Int = 0,
  advised_at: Int = 0,
  // When the last stroke ended. A stroke is only judged if it follows on from another.
  last_turned_at: Int? = none,
  is_by_key: Bool = false,
  swing: Swing,
  pauses: Pauses,
}

pub fn Coach.new(draw: Int) -> Coach { Coach { swing: Swing(draw, 0), pauses: Pauses() } }

pub fn Coach.hint(self, churn: Churn) -> Hint {
  lately = about_a_stroke(churn.rhythm())

  // A wrong stroke can make the holes meet in passing, so a meeting says nothing about the rhythm.
  met = churn.meetings % meetings_to_raise
  if met > 0 and churn.ticks_since_meeting < lately {
    return if met == 1 { :met_once } else { :met_twice }
  }

  advice = @advice else return :how_to_stroke
  is_stuck = min(@ticks - @advised_at, churn.ticks_since_meeting) > longest_praise
  :advice(if advice == :steady and is_stuck { @advice_if_uneven(lately) } else { advice })
}

// How long a meeting is news, and a rest is held against the hand.
fn about_a_stroke(rhythm: Rhythm) -> Int { rhythm.period * 5 / 4 }

fn Coach.has_rested(self, rhythm: Rhythm) -> Bool { @has_rested_within(about_a_stroke(rhythm)) }

fn Coach.has_rested_within(self, ticks: Int) -> Bool { @ticks - @pauses.last_rested_at < ticks }

// What to tell a hand that has been uneven for the last so many ticks.
fn Coach.advice_if_uneven(self, ticks: Int) -> Advice {
  // The key has a speed of its own, and has to rest at each flag.
  if @is_by_key { return :evener_key }
  if @has_rested_within(ticks) { :smoother } else { :evener }
}

// Is told, on every tick, how far out Vasuki has been drawn, and how far out the hand is.
pub fn Coach.watch(edit self, draw: Int, hand: Int, rhythm: Rhythm, is_by_key: Bool = false) {
  @ticks += 1
  @is_by_key = is_by_key
  if @has_left_off() {
    @last_turned_at = none
    @advice = none
  }

  // The key has to rest at each flag, so only a pointer's pauses are judged.
  @pauses.follow(hand, @ticks, rhythm, not is_by_key and @last_turned_at is not none)
  @swing.follow(draw, hand, @ticks)
  if @swing.has_ended(draw) { @end_stroke(draw, rhythm) }
}

fn Coach.has_left_off(self) -> Bool {
  then = @last_turned_at else return false
  @ticks - @pauses.still_since >= longest_pause or @ticks - then > longest_stroke
}

fn Coach.end_stroke(edit self, draw: Int, rhythm: Rhythm) {
  if @last_turned_at is some(then) {
    advice = @judge_stroke(@ticks - then, rhythm)
    if @advice != advice { @advised_at = @ticks }
    @advice = advice
  }

  @tries += 1
  @last_turned_at = @ticks
  @swing = Swing(draw, @ticks)
  @pauses.begin_stroke()
}

fn Coach.judge_stroke(self, period: Int, rhythm: Rhythm) -> Advice {
  advice = judge(@swing.length(), period, rhythm)
  if advice == :steady and @has_run_on(rhythm) { return :shorter }

  // An uneven hand can turn before Vasuki has caught up, and then the length isn't what's wrong.
  if advice != :steady and judge(@length_asked(rhythm), period, rhythm) != :steady { return advice }
  if 100 * @pauses.ticks_in_stroke() >= paused_percent * period { return :smoother }
  if @is_lopsided(period) { @advice_if_uneven(period) } else { advice }
}

// The key always makes for the other flag.
fn Coach.length_asked(self, rhythm: Rhythm) -> Int {
  if @is_by_key { rhythm.length * pixel } else { @swing.hand_length_within_reach() }
}

fn Coach.is_lopsided(self, period: Int) -> Bool {
  way_out = @swing.ticks_outward()
  100 * max(way_out, period - way_out) >= lopsided_percent * period
}

// Whether Vasuki had to wait at an end of his reach for a hand that was still moving.
fn Coach.has_run_on(self, rhythm: Rhythm) -> Bool {
  percent_over(@swing.hand_length(), rhythm.length * pixel) > allowed_percent
    and not @has_rested(rhythm)
}

// Of two faults, only the worse is mentioned.
fn judge(length: Int, period: Int, rhythm: Rhythm) -> Advice {
  too_long = percent_over(length, rhythm.length * pixel)
  too_slow = percent_over(period, rhythm.period)
  if max(too_long.abs(), too_slow.abs()) <= allowed_percent { return :steady }
  if too_long.abs() > too_slow.abs() {
    return if too_long > 0 { :shorter } else { :longer }
  }

  if too_slow > 0 { :quicker } else { :slower }
}

fn percent_over(played: Int, needed: Int) -> Int { 100 * played / needed - 100 }
