import ./playing { Goal, Percent, Stroke, Style, goals, seeking, stroke_for, styles }
import ./rhythm { rhythm }

const needed = rhythm(200, 3000)

fn coach_after(played: Rhythm, shake: Int = 0) -> Coach {
  var coach = Coach(0)
  for tick in 0..3 * played.period {
    draw = played.draw_at(tick) + tick % 2 * shake
    coach.watch(draw, draw, needed)
  }

  coach
}

expect coach_after(rhythm(205, 2900)).advice == some(Advice.steady)
expect coach_after(rhythm(120, 3500)).advice == some(Advice.longer)
expect coach_after(rhythm(250, 3000)).advice == some(Advice.shorter)
expect coach_after(rhythm(170, 1500)).advice == some(Advice.slower)
expect coach_after(rhythm(200, 4000)).advice == some(Advice.quicker)

test "a hand that shakes by 10 pixels makes no extra tries" {
  expect coach_after(needed, shake: 10 * pixel).tries == 3
}

test "advice is dropped after a rest" {
  var coach = coach_after(needed)
  for _ in 0..15 * ticks_per_second { coach.watch(0, 0, needed) }
  expect coach.advice is none
}

test "advice is dropped when the hand has wandered for 31 seconds without drawing him" {
  var coach = coach_after(needed)
  for tick in 0..31 * ticks_per_second { coach.watch(0, -needed.draw_at(tick), needed) }
  expect coach.advice is none
}

test "slowing into a flag isn't a rest, but stopping there is" {
  goal = each(goals)
  played = stroke_for(goal, each(styles), length: 92, time: 108)
  var coach = Coach(0)
  for tick in 0..3 * played.ticks {
    draw = (played.pixels_at(tick % played.ticks) * F64(pixel)).to_int_clamped()
    coach.watch(draw, draw, goal.rhythm())
  }

  expect not coach.has_rested(goal.rhythm())
  for _ in 0..played.ticks / 6 { coach.watch(0, 0, goal.rhythm()) }
  expect coach.has_rested(goal.rhythm())
}

test "a hand that knows nothing but the advice finds every treasure" {
  goal = each(goals)
  var length = each(60, 260), milliseconds = each(900, 8000)
  var churn = seeking(goal), coach = Coach(0)
  for _ in 0..50 {
    played = rhythm(length, milliseconds)
    for tick in 0..played.period {
      churn = churn.after_tick(played.draw_at(tick))
      coach.watch(churn.tug.turn, played.draw_at(tick), goal.rhythm())
    }

    if churn.raised().has(goal.treasure) { break }
    match coach.advice else Advice.steady {
      :longer => length += length / 10
      :shorter => length -= length / 10
      :slower => milliseconds += milliseconds / 10
      :quicker => milliseconds -= milliseconds / 10
      :smoother | :evener | :evener_key => panic("an even hand was called uneven")
      :steady => continue
    }
  }

  expect churn.raised().has(goal.treasure)
}

fn Coach.watch_stroke(edit self, played: Stroke, from: Int, to: Int, goal: Goal) {
  for tick in from..to {
    draw = (played.pixels_at(tick % played.ticks) * F64(pixel)).to_int_clamped()
    @watch(draw, draw, goal.rhythm())
  }
}

type SlowTicks = Int where 7 * ticks_per_second <= it <= 30 * ticks_per_second

test "any unbroken stroke of up to 30 seconds is judged, and its advice stays through the next" (
  goal: Goal,
  style: Style,
  ticks: SlowTicks,
) {
  played = Stroke { ..stroke_for(goal, style), ticks }

  // Seven seconds is too slow for everything but the second telling's nectar, which takes 7.6.
  expected: Advice = match 100 * ticks / goal.rhythm().period {
    107.. => :quicker
    94..107 => :steady
    else => :slower
  }

  var coach = Coach(0)
  coach.watch_stroke(played, 0, 2 * ticks, goal)
  for tick in 0..ticks {
    coach.watch_stroke(played, tick, tick + 1, goal)
    expect coach.advice == some(expected)
  }
}

type RestTicks = Int where 14 * ticks_per_second <= it <= 40 * ticks_per_second

test "a rest of 14 seconds, at any point of a stroke, ends the advice and isn't judged" (
  goal: Goal,
  style: Style,
  share: Percent,
  rest: RestTicks,
) {
  played = stroke_for(goal, style)
  stop = played.ticks * (200 + share) / 100
  var coach = Coach(0)
  coach.watch_stroke(played, 0, stop + 1, goal)
  for tick in 0..rest {
    if tick < 13 * ticks_per_second { expect coach.advice == some(Advice.steady) }
    coach.watch_stroke(played, stop, stop + 1, goal)
  }

  expect coach.advice is none
  for tick in stop..stop + 3 * played.ticks {
    coach.watch_stroke(played, tick, tick + 1, goal)
    expect coach.advice is none | some(:steady)
  }

  expect coach.advice == some(Advice.steady)
}
