// The whole picture, from the back to the front.
import ../layout { Layout }
import ../rules/churn { Churn }
import ../rules/coils { mountain_angle }
import ../rules/plane { ease }
import ../rules/story { Story }
import ../rules/treasure { Treasure }
import ./backdrop
import ./guides
import ./milk
import ./mountain
import ./pen { Pen }
import ./poison
import ./rising { seconds_risen }
import ./snake
import ./teams

pub fn draw(pen: Pen, story: Story, fitted: Layout, seconds: F64) {
  backdrop.draw_sky(pen, dawn(story.churn), seconds)
  rising.draw_in_sky(pen, story.churn, fitted.headroom, seconds)
  backdrop.draw_far_waves(pen, seconds)
  milk.draw(pen, story)
  backdrop.draw_lilies(pen, seconds)
  backdrop.draw_banks(pen)
  poison.draw_gloom(pen, story.churn)
  poison.draw_shiva(pen, story.churn)
  guides.draw_track(pen, story, fitted.track)
  draw_churners(pen, story, seconds)
  backdrop.draw_petals(pen, ease(seconds_risen(story.churn, :nectar), 2.0, 5.0), seconds)
  rising.draw_in_front(pen, story.churn, fitted.headroom, seconds)
}

// Each treasure brings the morning a little nearer, and the nectar brings the rest of it.
fn dawn(churn: Churn) -> F64 {
  var light = 0.0
  for treasure in Treasure.all {
    share = if treasure == :nectar { 0.58 } else { 0.07 }
    light += share * ease(seconds_risen(churn, treasure), 1.0, 6.0)
  }

  light
}

fn draw_churners(pen: Pen, story: Story, seconds: F64) {
  serpent = story.serpent()
  teams.draw_bodies(pen, story)

  // Until the teams reach for him, he passes in front of their arms too.
  is_held = story.hold() > 0.0
  if not is_held { teams.draw_near_arms(pen, story) }
  guides.draw_way_round(pen, story, seconds)
  snake.draw(pen, serpent, :behind)
  mountain.draw(pen, mountain_angle(story.churn.tug, story.winding.twist()), seconds)
  snake.draw(pen, serpent, :in_front)
  if is_held { teams.draw_near_arms(pen, story) }
}
