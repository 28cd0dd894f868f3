import random
import ./playing {
  Goal, Style, after_strokes, even_stroke, first, goals, raises, seeking, stroke_for, styles,
}

fn scaled(rhythm: Rhythm, length: Int = 100, period: Int = 100) -> Rhythm {
  Rhythm { length: rhythm.length * length / 100, period: rhythm.period * period / 100 }
}

fn is_raised_by(goal: Goal, rhythm: Rhythm, strokes: Int) -> Bool {
  after_strokes(seeking(goal), rhythm, strokes).raised().has(goal.treasure)
}

test "each treasure rises within six strokes of its rhythm, or the conch seven, and not in two" {
  goal = each(goals)
  expect is_raised_by(goal, goal.rhythm(), goal.most_strokes())
  expect not is_raised_by(goal, goal.rhythm(), 2)
}

test "an even speed raises the cow, the elephant and the nectar" {
  expect raises(first(:cow), List.filled(6, even_stroke(220, 4000)))
  expect raises(first(:elephant), List.filled(6, even_stroke(250, 4800)))
  expect raises(first(:nectar), List.filled(6, even_stroke(250, 6000)))
  expect raises(first(:nectar), List.filled(10, even_stroke(238, 6300)))
}

test "any steady hand raises each treasure in six strokes, or the conch seven, but not two" (
  style: Style,
) {
  set_time_limit(2m)
  for goal in goals {
    expect raises(goal, List.filled(goal.most_strokes(), stroke_for(goal, style)))
    expect not raises(goal, List.filled(2, stroke_for(goal, style)))
  }
}

test "ten strokes are enough if they're all a twentieth out, in the same way or by turns" {
  (goal, style) = (each(goals), each(styles))
  odd = stroke_for(goal, style, length: each(95, 105), time: each(95, 105))
  even = stroke_for(goal, style, length: each(95, 105), time: each(95, 105))
  expect raises(goal, List.filled_by(10, i => [odd, even][i % 2]))
}

type Nearly = Int where 95 <= it <= 105
type Slips = List<(Nearly, Nearly)> where it.size == 10

test "ten strokes are enough if each is up to a twentieth out" (style: Style, slips: Slips) {
  set_time_limit(2m)
  for goal in goals {
    strokes = slips.map(((length, time)) => stroke_for(goal, style, length: length, time: time))
    expect raises(goal, strokes)
  }
}

test "a hand that's up to a tenth out on every stroke is steady enough" {
  goal = each(goals)
  var rng = random.new(each(1, 2, 3)), churn = seeking(goal)
  for _ in 0..10 {
    stroke = scaled(goal.rhythm(), length: 90 + rng.below(21), period: 90 + rng.below(21))
    churn = after_strokes(churn, stroke, 1)
  }

  expect churn.raised().has(goal.treasure)
}

test "strokes that are half as long, or far too quick or slow, raise nothing" {
  goal = each(goals)
  (length, time) = each((50, 100), (100, 30), (100, 220))
  wrong = stroke_for(goal, each(styles), length: length, time: time)
  expect not raises(goal, List.filled(12, wrong))
}

test "three lone strokes with long rests raise nothing" {
  goal = each(goals)
  (stroke, rest) = (stroke_for(goal, each(styles)), even_stroke(0, 20_000))
  expect not raises(goal, [rest, stroke, rest, stroke, rest, stroke])
}

test "the rhythm that raised one treasure doesn't raise the next" {
  (telling, place) = (each(Telling.all), each(1..Treasure.all.size))
  in_order = goals.filter(goal => goal.telling == telling)
  previous = stroke_for(in_order[place - 1], each(styles))
  expect not raises(in_order[place], List.filled(12, previous))
}

test "a hand that keeps still turns nothing and wins nothing" {
  var churn = Churn(each(Telling.all))
  for _ in 0..2000 { churn = churn.after_tick(0) }
  expect churn.tug.turn == 0 and churn.sea == Sea.still() and churn.meetings == 0
}

test "after the nectar the sea can still be stirred, but has no more to give" {
  churn = after_strokes(seeking(first(:nectar)), first(:nectar).rhythm(), 12)
  expect churn.phase() == :finished and churn.sea != Sea.still()
  expect churn.raised() == [:poison, :moon, :cow, :conch, :elephant, :tree, :nectar]
}
