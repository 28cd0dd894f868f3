import random
import ./playing { after_strokes, even_stroke, raises, seeking }
import ./rhythm { Rhythm }

fn scaled(rhythm: Rhythm, length: Int = 100, period: Int = 100) -> Rhythm {
  Rhythm { length: rhythm.length * length / 100, period: rhythm.period * period / 100 }
}

fn is_raised_by(treasure: Treasure, rhythm: Rhythm, strokes: Int) -> Bool {
  after_strokes(seeking(treasure), rhythm, strokes).raised().has(treasure)
}

test "each treasure rises within six strokes of its rhythm, and not in two" {
  treasure = each(Treasure.all)
  expect is_raised_by(treasure, treasure.rhythm(), 6)
  expect not is_raised_by(treasure, treasure.rhythm(), 2)
}

test "an even speed raises the cow, the elephant and the nectar" {
  expect raises(:cow, List.filled(6, even_stroke(220, 4000)))
  expect raises(:elephant, List.filled(6, even_stroke(250, 4800)))
  expect raises(:nectar, List.filled(6, even_stroke(250, 6000)))
  expect raises(:nectar, List.filled(10, even_stroke(238, 6300)))
}

test "a hand that's up to a tenth out on every stroke is steady enough" {
  treasure = each(Treasure.all)
  var rng = random.new(each(1, 2, 3)), churn = seeking(treasure)
  for _ in 0..10 {
    stroke = scaled(treasure.rhythm(), length: 90 + rng.below(21), period: 90 + rng.below(21))
    churn = after_strokes(churn, stroke, 1)
  }

  expect churn.raised().has(treasure)
}

test "strokes that are half as long, or far too quick or slow, raise nothing" {
  treasure = each(Treasure.all)
  right = treasure.rhythm()
  wrong = each(scaled(right, length: 50), scaled(right, period: 30), scaled(right, period: 220))
  expect not is_raised_by(treasure, wrong, 12)
}

test "the rhythm that raised one treasure doesn't raise the next" {
  place = each(1..Treasure.all.size)
  expect not is_raised_by(Treasure.all[place], Treasure.all[place - 1].rhythm(), 12)
}

test "a hand that keeps still turns nothing and wins nothing" {
  var churn = Churn()
  for _ in 0..2000 { churn = churn.after_tick(0) }
  expect churn.tug.turn == 0 and churn.sea == Sea.still() and churn.meetings == 0
}

test "after the nectar the sea can still be stirred, but has no more to give" {
  churn = after_strokes(seeking(:nectar), Treasure.nectar.rhythm(), 12)
  expect churn.phase() == :finished and churn.sea != Sea.still()
  expect churn.raised() == [:poison, :moon, :cow, :conch, :elephant, :tree, :nectar]
}
