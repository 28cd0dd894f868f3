import ./rules/plane { point }
import ./rules/rhythm { Rhythm, rhythm }
import ./rules/tug { to_pixels }

fn draw(edit story: Story, pixels: F64) { story.tick(:pointing(point(0.0, 0.0), pixels)) }

fn story_seeking(treasure: Treasure) -> Story {
  var story = Story(), tick = 0
  while story.act != :churning { story.tick(:holding_key) }
  while story.sought() != treasure {
    draw(edit story, to_pixels(story.rhythm().draw_at(tick)))
    tick += 1
  }

  story
}

// Each hint that's given during some strokes, in order.
fn hints(edit story: Story, played: Rhythm, strokes: Int) -> List<Text> {
  var said = List<Text>()
  for tick in 0..strokes * played.period {
    draw(edit story, to_pixels(played.draw_at(tick)))
    if said.last() != caption(story).detail { said.push(caption(story).detail) }
  }

  said
}

test "someone who follows the lamp is talked through three meetings" {
  var story = story_seeking(:poison)
  expect hints(edit story, Treasure.poison.rhythm(), 7)[1..] == [
    "That is the rhythm. Hold it while the sea follows.",
    "The holes met. Keep that rhythm.",
    "They met again. Once more.",
    legend(:poison),
  ]
}

test "after the poison, the lamp is lit only when five strokes haven't been enough" {
  var story = story_seeking(:cow)
  expect hints(edit story, rhythm(220, 2000), 4).last() == "More slowly."
  expect not story.is_lamp_lit()
  _ = hints(edit story, rhythm(220, 2000), 1)
  expect story.is_lamp_lit()
}

test "strokes that are in time but snatched are told so" {
  var story = story_seeking(:nectar)
  for tick in 0..5 * 720 {
    draw(edit story, if tick % 720 < 360 { 600.0 } else { -600.0 })
  }

  expect caption(story).detail == "More smoothly. Turn at each flag, without resting."
}
