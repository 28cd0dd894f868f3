import ./plane { point }

fn just_wound() -> Story {
  var story = Story()
  while not story.winding.is_wound() { story.tick(:holding_key) }
  story
}

test "a steady hand finishes what a wild one began" {
  var story = just_wound()
  while story.act != :churning { story.tick(:away) }
  for tick in 0..1000 {
    story.tick(:pointing(point(0.0, 0.0), F64(tick * tick % 300)))
  }

  expect raise_everything(story, each(Manner.all)).story.churn.raised() == Treasure.all
}

test "a steady hand needs nothing but a wound serpent" {
  game = raise_everything(just_wound(), each(Manner.all))
  expect game.story.churn.raised() == Treasure.all and minute < game.ticks < 5 * minute
}
