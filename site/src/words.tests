import ./rules/plane { point }
import ./rules/playing { Stroke, even_stroke, stroke_for }
import ./rules/tug { to_pixels }

fn draw(edit story: Story, pixels: F64) { story.tick(:pointing(point(0.0, 0.0), pixels)) }

fn story_seeking(treasure: Treasure) -> Story {
  var story = Story(), tick = 0
  while story.act != :churning { story.tick(:holding_key) }
  while story.sought() != treasure {
    draw(edit story, to_pixels(story.rhythm().draw_at(tick)))
    tick += 1
  }

  story
}

fn story_at_rest(treasure: Treasure) -> Story {
  var story = story_seeking(treasure)
  for _ in 0..15 * ticks_per_second { draw(edit story, 0.0) }
  story
}

// Each hint that's given during some strokes, in order.
fn hints(edit story: Story, played: Stroke, strokes: Int) -> List<Text> {
  var said = List<Text>()
  for tick in 0..strokes * played.ticks {
    draw(edit story, played.pixels_at(tick % played.ticks))
    if said.last() != caption(story).detail { said.push(caption(story).detail) }
  }

  said
}

test "someone who follows the lamp is talked through three meetings" {
  var story = story_seeking(:poison)
  expect hints(edit story, stroke_for(:poison, :blending(0)), 7)[1..] == [
    "That is the rhythm. Hold it while the sea follows.",
    "The holes met. Keep that rhythm.",
    "They met again. Once more.",
    legend(:poison),
  ]
}

test "after the poison, the lamp is lit only when five strokes haven't been enough" {
  var story = story_seeking(:cow)
  hurried = stroke_for(:cow, :blending(0), time: 50)
  expect hints(edit story, hurried, 4).last() == "More slowly."
  expect not story.is_lamp_lit()
  _ = hints(edit story, hurried, 1)
  expect story.is_lamp_lit()
}

test "strokes that are in time but snatched are told so" {
  var story = story_seeking(:nectar)
  for tick in 0..5 * 720 {
    draw(edit story, if tick % 720 < 360 { 600.0 } else { -600.0 })
  }

  expect caption(story).detail == "More smoothly. Turn at each flag, without resting."
}

test "an even hand that's a little short and quick raises the elephant" {
  var story = story_at_rest(:elephant)
  expect hints(edit story, even_stroke(232, 4500), 6).has(legend(:elephant))
}

test "an even hand with the moon's stroke is asked to slow down for the cow" {
  var story = story_at_rest(:cow)
  expect hints(edit story, even_stroke(190, 2900), 12)[1..] == ["More slowly."]
  expect story.sought() == Treasure.cow
}

test "an even hand that goes half way for the nectar is asked for longer strokes" {
  var story = story_at_rest(:nectar)
  expect hints(edit story, even_stroke(125, 6000), 12)[1..] == [say(:longer)]
  expect story.sought() == Treasure.nectar
}

test "an even hand that runs on past where he can be drawn is asked for shorter strokes" {
  var story = story_at_rest(:nectar)
  said = hints(edit story, even_stroke(380, 6000), 12)
  expect said[1..] == ["Shorter strokes. Turn at the flags."]
}
