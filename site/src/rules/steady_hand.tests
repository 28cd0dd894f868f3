import ./plane { point }
import ./playing { is_whole, pointer_at }

fn just_wound(telling: Telling) -> Story {
  var story = Story(telling)
  while not story.winding.is_wound() { story.tick(:holding_key) }
  story
}

test "a steady hand finishes what a wild one began" {
  telling = each(Telling.all)
  var story = just_wound(telling)
  while story.act != :churning { story.tick(:away) }
  for tick in 0..1000 { story.tick(pointer_at(F64(tick * tick % 300))) }

  expect raise_everything(story, each(Manner.all)).story.churn.raised() == telling.order()
}

test "a steady hand needs nothing but a wound serpent" {
  telling = each(Telling.all)
  game = raise_everything(just_wound(telling), each(Manner.all))
  expect game.story.churn.raised() == telling.order() and minute < game.ticks < 5 * minute
}

type Move = leave | hold | release | point_at(x: i16, y: i16)
type Moves = List<(Move, u8)> where it.size <= 30

// The proofs say nothing of a tick that panics, which would stop the picture for good.
test "no mix of the pointer and the key stops the story from being finished" (
  telling: Telling,
  moves: Moves,
) {
  set_time_limit(2m)
  var story = just_wound(telling)
  for (move, ticks) in moves {
    hand: Hand = match move {
      :leave => :away
      :hold => :holding_key
      :release => :released_key
      :point_at(x, y) => :pointing(point(F64(x), F64(y)), -560.0 - F64(x))
    }

    for _ in 0..ticks { story.tick(hand) }
    expect is_whole(story.serpent())
  }

  expect raise_everything(story, :even).story.churn.raised() == telling.order()
}
