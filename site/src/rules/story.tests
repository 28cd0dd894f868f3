import math { tau }
import random
import ./plane { Point, heading, point }
import ./playing { fumble, furthest_move, is_whole, jump, kept_after, returning }
import ./churn { all_meetings }
import ./serpent { waist }
import ./tug { pixel }

fn Story.play(edit self, hand: Hand, ticks: Int) {
  for _ in 0..ticks { @tick(hand) }
}

fn ready_to_churn(telling: Telling = :first) -> Story {
  var story = Story(telling)
  while story.act != :churning { story.tick(:holding_key) }
  story
}

// Plays until the churning begins, and checks his pose after every tick.
fn wind_smoothly(hand_at: fn(Int) -> Hand) -> Story {
  var story = Story(:first), pose = story.serpent()
  for tick in 0..120 * ticks_per_second {
    story.tick(hand_at(tick))
    before = replace(edit pose, story.serpent())
    expect is_whole(pose) and furthest_move(before, pose) < jump
    if story.act == :churning {
      // He has settled by the time that the teams take hold.
      expect furthest_move(before, pose) < 1.0
      return story
    }
  }

  panic("he was never wound")
}

fn pointing_round(twist: Twist, turns: F64, radius: F64) -> Hand {
  :pointing(waist + heading(twist.sign * tau * turns) * radius, 0.0)
}

test "he keeps his length, and never jumps, from the first tick until he's wound" {
  _ = wind_smoothly(_ => :holding_key)
}

test "he never jumps for a pointer's circles, either way round and at any size or pace" {
  set_time_limit(2m)
  (twist, radius) = (each(Twist.all), each(60.0, 140.0, 300.0, 900.0, 1600.0))
  ticks = each(120.0, 240.0, 900.0)
  story = wind_smoothly(tick => pointing_round(twist, F64(tick) / ticks, radius))
  expect story.winding.twist() == twist
}

// The pointer darts on round the mountain by some hundredths of a turn, or a little way back.
data Dart { onward: Onward, radius: Radius, ticks: Pause }
type Onward = Int where -15 <= it <= 45
type Radius = Int where 0 <= it <= 1600
type Pause = Int where 1 <= it <= 90
type Darts = List<Dart> where it.size <= 24

// The pointer in each tick, and how many turns it has made by the end.
fn darting(twist: Twist, darts: [Dart]) -> (List<Hand>, F64) {
  var hands = List<Hand>(), turns = 0.0
  for dart in darts {
    turns += F64(dart.onward) / 100.0
    hands.grow_by(dart.ticks, pointing_round(twist, turns, F64(dart.radius)))
  }

  (hands, turns)
}

// After its darts, the pointer goes on in circles until he's wound.
fn wind_by_darts(twist: Twist, darts: [Dart]) {
  (hands, turns) = darting(twist, darts)
  _ = wind_smoothly(tick => {
    hands.get(tick) else pointing_round(twist, turns + F64(tick - hands.size) / 240.0, 300.0)
  })
}

test "he never jumps for a pointer that darts about" (twist: Twist, darts: Darts) {
  set_time_limit(2m)
  wind_by_darts(twist, darts)
}

// The tortoise, the waist, the crags that flare out from it, and the peaks.
fn is_over_mountain(at: Point) -> Bool {
  if at.y > -30.0 { return at.y < 60.0 and at.x.abs() < 134.0 }
  at.x.abs() < min(max(70.0, -120.0 - at.y), 480.0 + at.y)
}

// A link blinks if it changes sides twice in a third of a second, and the mountain shows either.
fn expect_no_blink_as_coils_tighten(take story: Story) {
  var pose = story.serpent(), last_changes = Map<Int, (Int, Bool)>()
  for tick in 0..=tightening_ticks {
    story.tick(:away)
    before = replace(edit pose, story.serpent())
    for i, joint in pose.joints {
      if joint.is_behind() == before.joints[i].is_behind() { continue }
      is_seen = is_over_mountain(joint.on_stage())
      if last_changes.get(i) is some((then, was_seen)) {
        expect tick - then > ticks_per_second / 3 or not (is_seen or was_seen)
      }

      last_changes[i] = (tick, is_seen)
    }
  }

  expect story.act == :churning
}

// The pointer darts about at random, within `radius` of the mountain, until he's wound.
fn wound_wildly(twist: Twist, radius: Int, seed: Int) -> Story {
  var story = Story(:first), rng = random.new(seed), turns = 0.0
  loop {
    turns += F64(rng.below(61) - 15) / 100.0
    hand = pointing_round(twist, turns, F64(rng.below(radius)))
    for _ in 0..=rng.below(90) {
      story.tick(hand)
      if story.act != :leading { return story }
    }
  }
}

test "no link blinks behind the mountain as the coils tighten after a wild winding" {
  expect_no_blink_as_coils_tighten(wound_wildly(:counterclockwise, 700, 19))
}

type Sweep = Int where 300 <= it <= 1600

test "no link blinks after any wild winding" (twist: Twist, radius: Sweep, seed: u32) {
  set_time_limit(2m)
  expect_no_blink_as_coils_tighten(wound_wildly(twist, radius, seed))
}

test "the key finishes a winding that a pointer began clockwise" {
  var story = Story(:first)
  for tick in 0..400 {
    story.tick(pointing_round(:clockwise, F64(tick) / 240.0, 300.0))
  }

  story.play(:holding_key, 2 * ticks_per_second)
  expect story.winding.is_wound() and story.winding.twist() == :clockwise
}

test "wherever a pointer has left him, the key goes on from there" (twist: Twist, darts: Darts) {
  set_time_limit(2m)
  var story = Story(:first)
  for hand in darting(twist, darts).0 {
    if story.act == :leading { story.tick(hand) }
  }

  begun = story.winding.turns()
  for _ in 0..7 * ticks_per_second {
    if story.act == :leading { story.tick(:holding_key) }

    // He may lose a little as he turns round, or if he had hardly begun.
    expect story.winding.turns() > begun - 0.5
  }

  expect story.winding.is_wound()
}

test "drawing him out turns the mountain, and when the hand leaves the gods haul him back" {
  var story = ready_to_churn()
  story.play(:pointing(point(-700.0, -200.0), 150.0), 120)
  expect story.churn.tug.turn == 150 * pixel
  story.play(:away, 120)
  expect story.churn.tug.turn == 0
}

test "his head rises and falls with the pointer, without turning the mountain" {
  var story = ready_to_churn()
  story.play(:pointing(point(-540.0, -400.0), 0.0), 120)
  raised = story.serpent().head()
  story.play(:pointing(point(-540.0, 100.0), 0.0), 120)
  expect story.serpent().head().y > raised.y + 30.0 and story.churn.tug.turn == 0
}

test "one key, pressed and let go in time, raises every treasure within five minutes" {
  var story = ready_to_churn(telling: each(Telling.all))
  for tick in 0..300 * ticks_per_second {
    period = story.churn.rhythm().period
    story.tick(if tick % period < period / 2 { :holding_key } else { :released_key })
  }

  expect story.churn.phase() == :finished
}

test "on a return he lies just as he did at rest, whichever way he was wound" {
  twist = each(Twist.all)
  wound = wind_smoothly(tick => pointing_round(twist, F64(tick) / 240.0, 300.0))
  found = Story.resumed(wound.progress())
  expect found.serpent() == wound.serpent() and found.hold() == 1.0
}

test "a story that's left as the coils tighten opens at its telling's start" {
  var story = Story(:second)
  while story.act == :leading { story.tick(:holding_key) }
  expect Story.resumed(story.progress()) == Story(:second)
}

test "no return wins a meeting, however long he's left alone" {
  set_time_limit(2m)
  meetings = each(0..=all_meetings)
  var story = returning(each(Telling.all), meetings)
  story.play(:away, 60 * ticks_per_second)
  expect story.churn.meetings == meetings and story.churn.sea == Sea.still()
}

test "the search's clock waits for a rising, and starts afresh at Try another first" {
  var story = Story.resumed(kept_after(6, is_rising: true))
  story.play(:away, 7 * ticks_per_second - 1)
  expect story.search_ticks == 0
  fumble(edit story, 5)
  expect story.search_ticks == 2 * ticks_per_second
  story.put_off()
  expect story.search_ticks == 0
}

test "a rising that was cut short plays in full, and one that had finished doesn't play" {
  (telling, place) = (each(Telling.all), each(0..7))
  treasure = telling.order()[place]
  var story = Story.resumed(kept_after(3 * (place + 1), telling: telling, is_rising: true))
  story.play(:away, (if place == 0 { 11 } else { 7 }) * ticks_per_second - 1)
  expect story.churn.phase() == :rising(treasure)
  story.tick(:away)
  expect story.churn.phase() is not :rising(_)
  expect Story.resumed(story.progress()).churn.phase() == story.churn.phase()
}
