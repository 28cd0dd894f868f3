// The whole picture, from the back to the front.
import ../rules/coils { mountain_angle }
import ../rules/story { Story }
import ./backdrop
import ./milk
import ./mountain
import ./pen { Pen }
import ./rising
import ./snake
import ./teams

pub fn draw(pen: Pen, story: Story, seconds: F64) {
  backdrop.draw_sky(pen, 0.0, seconds)
  rising.draw_in_sky(pen, story.churn, seconds)
  backdrop.draw_far_waves(pen, seconds)
  milk.draw(pen, story.churn, story.winding.twist())
  backdrop.draw_lilies(pen, seconds)
  backdrop.draw_banks(pen)
  draw_churners(pen, story, seconds)
  rising.draw_in_front(pen, story.churn, seconds)
}

fn draw_churners(pen: Pen, story: Story, seconds: F64) {
  serpent = story.serpent()
  teams.draw_bodies(pen, story)

  // Until the teams reach for him, he passes in front of their arms too.
  is_held = story.hold() > 0.0
  if not is_held { teams.draw_near_arms(pen, story) }
  snake.draw(pen, serpent, :behind)
  mountain.draw(pen, mountain_angle(story.churn.tug, story.winding.twist()), seconds)
  snake.draw(pen, serpent, :in_front)
  if is_held { teams.draw_near_arms(pen, story) }
}
