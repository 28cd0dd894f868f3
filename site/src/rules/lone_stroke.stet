// The proof that a lone stroke wins no meeting, after a return, a press of "Try another first" or a
// rest. It plays as the page does, by giving `Story.tick` a hand. The page never runs this file.
import ./hand { Hand }
import ./progress { Progress }
import ./story { Story }
import ./tug { pixel }

// README.md's limit for a move that's only a tremble.
const tremble = 20 * pixel

// What the hand does in each tick as he comes back from wherever he was, is drawn out, and comes
// back again. Any part can be empty, or have any pauses. Each ends before he'd turn round.
pub data LoneStroke { before: List<Hand>, out: List<Hand>, back: List<Hand> }

pub fn after_return(kept: Progress, stroke: LoneStroke) -> Story {
  require kept.twist is not none

  claim result.churn.meetings == kept.meetings

  after_stroke(Story.resumed(kept), stroke, 0)
}

pub fn after_press(start: Story, stroke: LoneStroke) -> Story {
  require start.can_put_off()

  claim result.churn.meetings == start.churn.meetings

  var story = copy start
  story.put_off()
  after_stroke(story, stroke, story.churn.tug.turn)
}

// Gives none unless `rest` keeps him within a tremble of `spot` for as long as a stroke takes. The
// strokes before a rest can still win a meeting as it begins, so it's timed from after that.
pub fn after_rest(start: Story, spot: Int, rest: [Hand], stroke: LoneStroke) -> Story? {
  require start.act == :churning

  claim if result is some(story) { story.churn.meetings == start.churn.meetings }

  if rest.size < start.rhythm().period { return none }
  var story = copy start
  for hand in rest {
    story.tick(hand)
    if not (spot <= story.churn.tug.turn <= spot + tremble) { return none }
    if story.churn.meetings != start.churn.meetings { return none }
  }

  after_stroke(story, stroke, spot)
}

fn after_stroke(take story: Story, stroke: LoneStroke, from: Int) -> Story {
  come_back(edit story, stroke.before, from)
  draw_out(edit story, stroke.out)
  turn = story.churn.tug.turn
  come_back(edit story, stroke.back, turn)
  story
}

fn come_back(edit story: Story, hands: [Hand], from: Int) {
  var nearest = from
  for hand in hands {
    if next_draw(story, hand) > nearest + tremble { return }
    story.tick(hand)
    nearest = min(nearest, story.churn.tug.turn)
  }
}

fn draw_out(edit story: Story, hands: [Hand]) {
  var furthest = story.churn.tug.turn
  for hand in hands {
    if next_draw(story, hand) < furthest - tremble { return }
    story.tick(hand)
    furthest = max(furthest, story.churn.tug.turn)
  }
}

fn next_draw(story: Story, hand: Hand) -> Int {
  story.churn.tug.pulled(hand.wanted_draw(story.churn.tug, story.rhythm())).turn
}
