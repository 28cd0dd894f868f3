// Putting a treasure off, in the rules.
import ./coils { Twist }
import ./hand { Hand }
import ./playing {
  Goal, all_swaps, even_stroke, fumble, kept_after, make_strokes, pointer_at, returning, stroke_for,
  styles,
}
import ./steady_hand { raise_everything }
import ./story { Story }
import ./telling { Telling }
import ./treasure { Treasure }
import ./tug { ticks_per_second }

fn wait_for_rising(edit story: Story) {
  while story.churn.phase() is :rising(_) { story.tick(:away) }
}

test "any treasure can be put off after five strokes, unless that would move the poison or nectar" {
  meetings = each(0..=21)
  var story = returning(each(Telling.all), meetings)
  fumble(edit story, 4)
  expect not story.can_put_off()
  fumble(edit story, 1)
  expect story.can_put_off() == (meetings is 3 | 6 | 9 | 12)
}

test "a press puts the lamp out for five strokes, and a second press changes the two back" {
  kept = kept_after(each(3, 6, 9, 12), telling: each(Telling.all), twist: each(Twist.all))
  var story = Story.resumed(kept)
  usual = story.churn.order()
  for is_usual in [false, true] {
    fumble(edit story, 5)
    pose = story.serpent()
    story.put_off()
    expect story.serpent() == pose and (story.churn.order() == usual) == is_usual
    fumble(edit story, 4)
    expect not story.is_lamp_lit() and not story.can_put_off()
  }
}

// The next treasure's own strokes would bring its holes into line, if they were the ones showing.
test "a press wins no meeting, even as the sea passes through the next treasure's picture" {
  set_time_limit(2m)
  (telling, place) = (each(Telling.all), each(1..=4))
  next = Goal { telling, treasure: telling.order()[place + 1] }
  stroke = stroke_for(next, :blending(each(0, 100)))
  var story = returning(telling, 3 * place), was_ever_lined_up = false
  fumble(edit story, 5)
  make_strokes(edit story, stroke, 6)
  for tick in 0..stroke.ticks {
    story.tick(pointer_at(stroke.pixels_at(tick)))
    if tick % (stroke.ticks / 24) != 0 or not story.can_put_off() { continue }
    var pressed = copy story
    pressed.put_off()
    if pressed.churn.is_lined_up() { was_ever_lined_up = true }
    for hand in [Hand.away, pointer_at(stroke.pixels_at(tick))] {
      var left = copy pressed
      for _ in 0..6 * ticks_per_second { left.tick(hand) }
      expect left.churn.meetings == 3 * place
    }
  }

  // Slower strokes can make the conch's holes meet in passing, and then there's nothing to press.
  has_conch_met = story.sought() == Treasure.conch and story.churn.meetings > 3 * place
  expect was_ever_lined_up or has_conch_met
}

test "after a press and a rest, the other treasure rises within its usual six or seven strokes" {
  (telling, place) = (each(Telling.all), each(1..=4))
  (put_off, other) = (telling.order()[place], telling.order()[place + 1])
  var story = returning(telling, 3 * place)
  fumble(edit story, 5)
  story.put_off()
  for _ in 0..5 * ticks_per_second { story.tick(:away) }
  goal = Goal { telling, treasure: other }
  make_strokes(edit story, stroke_for(goal, each(styles)), goal.most_strokes())
  expect story.churn.raised() == telling.order()[..place] + [other]
  wait_for_rising(edit story)
  expect story.sought() == put_off
}

fn raise_by_key(edit story: Story) {
  (period, raised) = (story.churn.rhythm().period, story.churn.raised().size)
  for tick in 0..12 * period {
    story.tick(if tick % period < period / 2 { :holding_key } else { :released_key })
    if story.churn.raised().size > raised { return wait_for_rising(edit story) }
  }

  panic("nothing rose")
}

test "the key alone raises all seven, in each order that presses and returns can lead to" {
  set_time_limit(2m)
  (telling, presses, is_returning) = (each(Telling.all), each(all_swaps), each(false, true))
  var story = returning(telling, 0), expected = telling.order()
  for place in 0..7 {
    if 1 <= place <= 4 and presses[place - 1] {
      fumble(edit story, 6)
      story.put_off()
      expected.swap(place, place + 1)
    }

    if is_returning { story = Story.resumed(story.progress()) }
    raise_by_key(edit story)
  }

  expect story.churn.raised() == expected and story.churn.phase() == :finished
}

type Move = press | fumble | raise | leave_and_return | swing(pixels: u8, ticks: u8)
type Moves = List<Move> where it.size <= 16

test "a steady hand finishes any mix of presses, strokes and returns" (
  telling: Telling,
  moves: Moves,
) {
  set_time_limit(2m)
  var story = returning(telling, 3), expected = telling.order()
  for move in moves {
    match move {
      :press => {
        place = story.churn.raised().size
        if story.can_put_off() { expected.swap(place, place + 1) }
        story.put_off()
      }
      :fumble => fumble(edit story, 6)
      :raise => if story.sought() is not none { raise_by_key(edit story) }
      :leave_and_return => story = Story.resumed(story.progress())
      :swing(pixels, ticks) =>
        make_strokes(edit story, even_stroke(pixels, 20 * (Int(ticks) + 1)), 5)
    }
  }

  expect raise_everything(story, :even).story.churn.raised() == expected
}
