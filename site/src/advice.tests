// What a player is told under the clue, for all kinds of hands and keys. rules/coach.stet chooses
// it, and words.stet says it.
import ./rules/churn { meetings_to_raise }
import ./rules/coach { Advice }
import ./rules/hand { Hand }
import ./rules/playing {
  Goal, Stroke, Style, even_stroke, first, goals, make_strokes, pointer, pointer_at, returning,
  stroke_for, styles,
}
import ./rules/story { Story }
import ./rules/treasure { Treasure }
import ./rules/tug { ticks_per_second, to_pixels }
import ./words { caption, hint, legend, say }

fn draw(edit story: Story, pixels: F64) { story.tick(pointer_at(pixels)) }

// The treasure before it has just been raised, and the sea is still stirred.
fn story_seeking(goal: Goal) -> Story {
  var story = returning(goal.telling, max(goal.meetings_before() - meetings_to_raise, 0)), tick = 0
  while story.sought() != goal.treasure {
    draw(edit story, to_pixels(story.churn.rhythm().draw_at(tick)))
    tick += 1
  }

  story
}

fn story_at_rest(goal: Goal) -> Story {
  var story = returning(goal.telling, goal.meetings_before())
  for _ in 0..15 * ticks_per_second { draw(edit story, 0.0) }
  story
}

// Each hint that's given during some strokes, in order.
fn hints(edit story: Story, played: Stroke, strokes: Int) -> List<Text> {
  var said = List<Text>()
  for tick in 0..strokes * played.ticks {
    draw(edit story, played.pixels_at(tick % played.ticks))
    if said.last() != caption(story).detail { said.push(caption(story).detail) }
  }

  said
}

test "someone who follows the lamp is talked through three meetings" {
  var story = story_seeking(first(:poison))
  expect hints(edit story, stroke_for(first(:poison), :blending(0)), 7)[1..] == [
    "That is the rhythm. Hold it while the sea follows.",
    "The holes met. Twice more.",
    "They met again. Once more.",
    legend(:poison),
  ]
}

test "after the poison, the lamp is lit only when five strokes haven't been enough" {
  var story = story_seeking(first(:cow))
  hurried = stroke_for(first(:cow), :blending(0), time: 50)
  expect hints(edit story, hurried, 4).last() == "More slowly."
  expect not story.is_lamp_lit()
  _ = hints(edit story, hurried, 1)
  expect story.is_lamp_lit()
}

test "strokes that are in time but snatched are told to go more smoothly" {
  var story = story_seeking(first(:nectar))
  for tick in 0..5 * 720 {
    draw(edit story, if tick % 720 < 360 { 600.0 } else { -600.0 })
  }

  expect caption(story).detail == "More smoothly. Turn at each flag, without resting."
}

test "an even hand that's a little short and quick raises the elephant" {
  var story = story_at_rest(first(:elephant))
  expect hints(edit story, even_stroke(232, 4500), 6).has(legend(:elephant))
}

test "an even hand with the moon's stroke is asked to slow down for the cow" {
  var story = story_at_rest(first(:cow))
  expect hints(edit story, even_stroke(190, 2900), 12)[1..] == ["More slowly."]
  expect story.sought() == Treasure.cow
}

test "an even hand that goes half way for the nectar is asked for longer strokes" {
  var story = story_at_rest(first(:nectar))
  expect hints(edit story, even_stroke(125, 6000), 12)[1..] == [say(:longer)]
  expect story.sought() == Treasure.nectar
}

test "an even hand that runs on past where he can be drawn is asked for shorter strokes" {
  var story = story_at_rest(first(:nectar))
  said = hints(edit story, even_stroke(380, 6000), 12)
  expect said[1..] == ["Shorter strokes. Turn at the flags."]
}

test "strokes that are twice too slow for the conch are told so, and its holes don't meet" {
  var story = story_at_rest(first(:conch))
  said = hints(edit story, stroke_for(first(:conch), :blending(0), time: 220), 12)
  expect said[1..] == [say(:quicker)] and story.churn.meetings == 9
}

test "too slow a stroke for the conch is corrected, even if its holes have met in passing" {
  var story = story_at_rest(first(:conch))
  _ = hints(edit story, even_stroke(30, 400), 1)
  said = hints(edit story, stroke_for(first(:conch), :blending(0), time: 220), 12)
  expect said[1] == "The holes met. Twice more." and said.last() == say(:quicker)
  expect story.sought() == Treasure.conch
}

// A steady hand's try at a rhythm, in percentages. The flags are at 0 and 100.
data Attempt { style: Style, near: Near, far: Far, time: Time }
type Near = Int where -60 <= it <= 30
type Far = Int where 50 <= it <= 200
type Time = Int where 20 <= it <= 220

fn Attempt.stroke(self, goal: Goal) -> Stroke {
  Stroke {
    ..stroke_for(goal, @style, length: @far - @near, time: @time),
    from: F64(goal.treasure.pixels * @near) / 100.0,
  }
}

// A hand that's within a twentieth has nothing to mend.
fn Attempt.is_helped_by(self, advice: Advice) -> Bool {
  match advice {
    :longer => min(@far, 100) - max(@near, 0) < 95
    :shorter => @far - @near > 105
    :slower => @time < 95
    :quicker => @time > 105
    :smoother | :evener | :evener_key | :steady => false
  }
}

fn expect_true_advice(take story: Story, goal: Goal, attempt: Attempt) {
  var said = List<Text>()
  for _ in 0..10 {
    said.append(hints(edit story, attempt.stroke(goal), 1))
    expect not said.any(words => words.contains("resting"))
    if story.churn.raised().has(goal.treasure) { return }
  }

  expect not said.any(words => words.contains("rhythm"))

  // A stray meeting of the holes is reported too, and may be the last thing said.
  advised = said.filter_map(words => Advice.all.first_where(advice => say(advice) == words))
  expect advised.last() is some(advice) and attempt.is_helped_by(advice)
}

test "a steady hand either raises the treasure or is told a real fault" (attempt: Attempt) {
  set_time_limit(2m)
  for goal in goals { expect_true_advice(story_at_rest(goal), goal, attempt) }
}

test "the advice is true at the edges of what it calls the rhythm, and past each flag" {
  set_time_limit(3m)
  goal = each(goals)
  story = story_at_rest(goal)
  ends = [92, 93, 94, 95, 106, 107, 108, 109].map(far => (0, far))
    + [(-11, 95), (-15, 93), (-60, 100), (0, 160)]
  for style in styles {
    for (near, far) in ends {
      for time in [92, 94, 106, 107, 108] {
        expect_true_advice(story, goal, Attempt { style, near, far, time })
      }
    }
  }
}

test "strokes that are just too long and slow to raise a treasure aren't called its rhythm" {
  goal = each(goals)
  attempt = Attempt { style: :blending(0), near: 11, far: 120, time: 109 }
  expect_true_advice(story_at_rest(goal), goal, attempt)
}

// Changes by a twentieth in the way that it's told, at whichever end is further from its flag.
fn Attempt.obey(edit self, words: Str) {
  if words == say(:slower) { @time += 5 }
  if words == say(:quicker) { @time -= 5 }
  if words == say(:longer) {
    if @near > 100 - @far { @near -= 5 } else { @far += 5 }
  }

  if words == say(:shorter) {
    if @near < 100 - @far { @near += 5 } else { @far -= 5 }
  }
}

test "a steady hand that does just what the page says is never stuck" (first: Attempt) {
  set_time_limit(3m)
  for goal in goals {
    var story = story_at_rest(goal), attempt = first
    for _ in 0..70 {
      attempt.obey(last_hint(edit story, attempt.stroke(goal)))
      if story.sought() != goal.treasure { break }
    }

    expect story.churn.raised().has(goal.treasure)
  }
}

fn last_hint(edit story: Story, played: Stroke) -> Text {
  make_strokes(edit story, played, 1)
  caption(story).detail
}

test "a lopsided hand that never rests isn't told to stop resting" {
  var story = story_at_rest(first(:nectar))
  for _ in 0..5 {
    for tick in 0..120 { draw(edit story, 250.0 * F64(tick) / 120.0) }
    for tick in 0..600 { draw(edit story, 250.0 * F64(600 - tick) / 600.0) }
  }

  expect caption(story).detail == "More evenly. Keep one speed, out and back."
}

// Holds the key and lets it go, for these percentages of the time that a stroke should take.
fn key_strokes(edit story: Story, held: Int, released: Int, strokes: Int) {
  period = story.churn.rhythm().period
  for _ in 0..strokes {
    for _ in 0..period * held / 100 { story.tick(:holding_key) }
    for _ in 0..period * released / 100 { story.tick(:released_key) }
  }
}

const even_key = "More evenly. Hold the key, and release it for just as long."

test "a key that's in time but lopsided is told so, and not to stop resting" {
  var story = story_at_rest(first(:elephant))
  key_strokes(edit story, 65, 35, 6)
  expect caption(story).detail == even_key
}

// How long the key is held and released, as percentages of a stroke's time.
data Presses { held: Share, released: Share }
type Share = Int where 10 <= it <= 110

// The key takes a third of a stroke to get from one flag to the other.
const flag_to_flag = 34

fn Presses.obey(edit self, words: Str) {
  (held, released) = if words == say(:slower) {
    (min(@held + 2, 110), min(@released + 2, 110))
  } else if words == say(:quicker) {
    (max(@held - 2, 10), max(@released - 2, 10))
  } else if words == say(:longer) {
    (max(@held, flag_to_flag), max(@released, flag_to_flag))
  } else if words.contains("without resting") {
    (flag_to_flag, flag_to_flag)
  } else if words == even_key {
    ((@held + @released) / 2, (@held + @released + 1) / 2)
  } else {
    return
  }

  self = Presses { held, released }
}

// Once the pace has been called right, doing as the page says never makes it wrong again.
fn expect_key_is_guided(take story: Story, goal: Goal, take presses: Presses) {
  var had_rhythm = false
  for _ in 0..60 {
    // A stroke is timed between two far ends, so it takes two to judge a change.
    key_strokes(edit story, presses.held, presses.released, 2)
    if story.sought() != goal.treasure { break }
    words = caption(story).detail
    if had_rhythm { expect words != say(:slower) and words != say(:quicker) }
    if words == say(:steady) { had_rhythm = true }
    presses.obey(words)
  }

  expect story.churn.raised().has(goal.treasure)
}

test "a key that does just what the page says is never stuck or led astray" (first: Presses) {
  set_time_limit(3m)
  for goal in goals { expect_key_is_guided(story_at_rest(goal), goal, first) }
}

test "a lopsided key at the edges of what's called the rhythm is never stuck or led astray" {
  set_time_limit(2m)
  goal = each(goals)
  story = story_at_rest(goal)
  for time in [94, 95, 100, 106, 107] {
    for held in 30..=70 by 5 {
      expect_key_is_guided(story, goal, Presses { held, released: time - held })
    }
  }
}

const even_pointer = "More evenly. Keep one speed, out and back."
const smooth_pointer = "More smoothly. Turn at each flag, without resting."

// Goes from one place to another, in the way that half of a stroke does.
fn glide(from: F64, to: F64, ticks: Int, style: Style) -> List<Hand> {
  stroke = Stroke { from, length: to - from, ticks: 2 * ticks, style }
  pointer(ticks, tick => stroke.pixels_at(tick))
}

fn key_press(held: Int, released: Int) -> List<Hand> {
  List.filled(held, Hand.holding_key) + List.filled(released, Hand.released_key)
}

// The advice that's shown as a stroke is repeated, in order. News of a meeting isn't advice.
fn advice_for(edit story: Story, stroke: [Hand], times: Int) -> List<Text> {
  var said = List<Text>()
  for tick in 0..times * stroke.size {
    story.tick(stroke[tick % stroke.size])
    if story.sought() is none { break }
    words = hint(story)
    is_advice = story.coach.advice is not none and not words.contains(" met")
    if is_advice and said.last() != words { said.push(words) }
  }

  said
}

// It has to be said by the end of the third stroke, and nothing else by the end of the twelfth.
fn expect_only_advice(goal: Goal, stroke: [Hand], words: Str) {
  var story = story_at_rest(goal)
  expect advice_for(edit story, stroke, 3) == [words]
  expect advice_for(edit story, stroke, 9) == [words]
}

test "a pointer that snaps back and waits is told to go more smoothly, and isn't praised first" {
  out = glide(0.0, 220.0, 240, each(styles))
  expect_only_advice(first(:cow), out + pointer(240, _ => 0.0), smooth_pointer)
}

test "a pointer that's slow out and quick back is told to go more evenly, and isn't praised first" {
  stroke = glide(0.0, 250.0, 504, :blending(100)) + glide(250.0, 0.0, 216, :blending(100))
  expect_only_advice(first(:nectar), stroke, even_pointer)
}

test "a key that's held for most of a stroke is told to go more evenly, and nothing else" {
  expect_only_advice(first(:nectar), key_press(504, 216), even_key)
}

test "a stroke that's only a little lopsided is corrected after 12 seconds of praise" {
  (stroke, words) = each(
    (glide(0.0, 250.0, 432, :blending(100)) + glide(250.0, 0.0, 288, :blending(100)), even_pointer),
    (key_press(453, 267), even_key),
  )
  var story = story_at_rest(first(:nectar)), praised = 0
  for tick in 0..12 * stroke.size {
    story.tick(stroke[tick % stroke.size])
    if caption(story).detail == say(:steady) { praised += 1 }
  }

  expect praised / ticks_per_second == 12 and caption(story).detail == words
}

test "a key that's held and released equally is told no fault" {
  goal = each(goals)
  half = goal.rhythm().period / 2
  var story = story_at_rest(goal)
  expect advice_for(edit story, key_press(half, half), 12).all(words => words == say(:steady))
  expect story.churn.raised().has(goal.treasure)
}

test "three seconds each way raises the nectar within six strokes, and no fault is told" {
  var story = story_at_rest(first(:nectar))
  stroke = glide(0.0, 250.0, 360, :blending(100)) + glide(250.0, 0.0, 360, :blending(100))
  expect advice_for(edit story, stroke, 6).all(words => words == say(:steady))
  expect story.churn.raised().has(:nectar)
}

// A stroke from flag to flag, within a twentieth of the right time, that spends this percentage of
// it going one way.
data Lopsided { style: Style, time: NearlyRight, share: Most, is_slow_out: Bool }
type NearlyRight = Int where 95 <= it <= 105
type Most = Int where 65 <= it <= 99

// Its ticks out, and its ticks back.
fn Lopsided.halves(self, goal: Goal) -> (Int, Int) {
  ticks = goal.rhythm().period * @time / 100
  slow = (ticks * @share).ceil_div(100)
  if @is_slow_out { (slow, ticks - slow) } else { (ticks - slow, slow) }
}

fn expect_first_advice(goal: Goal, stroke: [Hand], words: Str) {
  var story = story_at_rest(goal)
  said = advice_for(edit story, stroke, 5)

  // News of the holes can take up all of the time until they've met thrice.
  expect said == [words] or (said.is_empty() and story.churn.raised().has(goal.treasure))
}

test "any pointer that goes one way for two thirds of a stroke is told so at once" (
  stroke: Lopsided,
) {
  set_time_limit(3m)
  for goal in goals {
    ((out, back), far) = (stroke.halves(goal), F64(goal.treasure.pixels))
    hands = glide(0.0, far, out, stroke.style) + glide(far, 0.0, back, stroke.style)
    expect_first_advice(goal, hands, even_pointer)
  }
}

test "any key that's held or released for two thirds of a stroke is told so at once" (
  stroke: Lopsided,
) {
  set_time_limit(3m)
  for goal in goals {
    (held, released) = stroke.halves(goal)
    hands = key_press(held, released)

    // The key covers three strokes' lengths in a stroke's time, and up to 14 pixels is no turn.
    if 3 * goal.treasure.pixels * min(held, released) > 14 * goal.rhythm().period {
      expect_first_advice(goal, hands, even_key)
    } else {
      var story = story_at_rest(goal)
      expect advice_for(edit story, hands, 5).is_empty()
    }
  }
}

// A stroke from flag to flag that keeps still for this percentage of its time. That's shared among
// its stops, each of which comes at some percentage of the way out and back.
data Halting { style: Style, time: NearlyRight, still: Still, stops: Stops }
type Still = Int where 33 <= it <= 70
type Stop = Int where 0 <= it < 100
type Stops = List<Stop> where 1 <= it.size <= 3

fn Halting.hands(self, goal: Goal) -> List<Hand> {
  whole = stroke_for(goal, @style, time: @time)
  pause = (whole.ticks * @still).ceil_div(100 * @stops.size)
  moving = Stroke { ..whole, ticks: whole.ticks - pause * @stops.size }
  var hands = List<Hand>()
  for tick in 0..moving.ticks {
    stops_here = @stops.count(stop => moving.ticks * stop / 100 == tick)
    hands.append(pointer(1 + pause * stops_here, _ => moving.pixels_at(tick)))
  }

  hands
}

test "any pointer that keeps still for a third of a stroke is told so at once" (stroke: Halting) {
  set_time_limit(3m)
  for goal in goals {
    expect_first_advice(goal, stroke.hands(goal), smooth_pointer)
  }
}

// The page hears of a pointer once in each frame, and on a phone only in steps of two pixels.
data Screen { frames_a_second: FrameRate, is_coarse: Bool }
type FrameRate = Int where 10 <= it <= 120

fn Screen.hears(self, tick: Int, pixels_at: fn(Int) -> F64) -> F64 {
  frame = tick * @frames_a_second / ticks_per_second
  pixels = pixels_at(frame * ticks_per_second / @frames_a_second)
  if @is_coarse { 2.0 * (pixels / 2.0).round() } else { pixels }
}

fn expect_never_called_uneven(goal: Goal, style: Style, screen: Screen, start: Int) {
  exact = stroke_for(goal, style)
  hands = pointer(12 * exact.ticks, tick => {
    screen.hears(tick, heard => exact.pixels_at((heard + start) % exact.ticks))
  })

  var stirred = story_seeking(goal), rested = story_at_rest(goal)
  said = advice_for(edit stirred, hands, 1) + advice_for(edit rested, hands, 1)
  expect not said.has(even_pointer) and not said.has(smooth_pointer)
}

test "a hand that keeps the exact rhythm is never called uneven, from any start on any screen" (
  style: Style,
  screen: Screen,
  start: u16,
) {
  set_time_limit(3m)
  for goal in goals { expect_never_called_uneven(goal, style, screen, start) }
}

test "the lamp's hand isn't called uneven for the conch, though a slow phone hears it stop" {
  screen = Screen { frames_a_second: 15, is_coarse: true }
  expect_never_called_uneven(first(:conch), :blending(0), screen, each(0..8))
}

test "strokes of 16 seconds are told to go more quickly, until the hand rests" {
  var story = story_at_rest(first(:nectar))
  slow = Stroke { length: 250.0, ticks: 16 * ticks_per_second, style: :blending(0) }
  expect hints(edit story, slow, 3).last() == "More quickly."
  for _ in 0..15 * ticks_per_second { draw(edit story, 0.0) }
  expect caption(story).detail == "Go from flag to flag, and watch the holes."
}

test "the second telling's tree wants 3.2 seconds, and not the first's 2.3" {
  var story = story_seeking(Goal { telling: :second, treasure: :tree })
  expect hints(edit story, even_stroke(250, 2300), 12).last() == "More slowly."
  expect story.sought() == Treasure.tree
  for _ in 0..15 * ticks_per_second { draw(edit story, 0.0) }
  expect hints(edit story, even_stroke(250, 3200), 6).has(legend(:tree))
}

test "the third telling's nectar wants 4.4 seconds, and not the first's 6" {
  var story = story_seeking(Goal { telling: :third, treasure: :nectar })
  expect hints(edit story, even_stroke(250, 6000), 12).last() == "More quickly."
  expect story.sought() == Treasure.nectar
  expect hints(edit story, even_stroke(250, 4400), 6).has(legend(:nectar))
}

test "a return brings no news of a meeting, and then a steady hand is told no fault" {
  set_time_limit(2m)
  (goal, met) = (each(goals), each(0..meetings_to_raise))
  var story = returning(goal.telling, goal.meetings_before() + met)
  expect hint(story).contains(if goal.treasure == :poison { "lamp" } else { "watch the holes" })
  exact = stroke_for(goal, :blending(each(0, 100)))
  hands = pointer(exact.ticks, tick => exact.pixels_at(tick))
  said = advice_for(edit story, hands, goal.most_strokes())
  expect said.all(words => words == say(:steady)) and story.churn.raised().has(goal.treasure)
}
