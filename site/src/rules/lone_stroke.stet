// The proof that a lone stroke wins no meeting, after a return, a press of "Try another first" or a
// rest. It plays as the page does, by giving `Story.tick` a hand. The page never runs this file.
import ./hand { Hand }
import ./progress { Progress }
import ./story { Story }
import ./tug { pixel }
import ./warm_up { Draw, WarmUp }

// README.md's limit for a move that's only a tremble.
const tremble = 20 * pixel

// What the hand does in each tick as he comes back from wherever he was, is drawn out, and comes
// back again. Any part can be empty, or have any pauses. Each ends before he'd turn round.
pub data LoneStroke { before: List<Hand>, out: List<Hand>, back: List<Hand> }

pub fn after_return(kept: Progress, stroke: LoneStroke) -> Story {
  require kept.twist is not none

  claim result.churn.meetings == kept.meetings

  after_stroke(Story.resumed(kept), stroke, 0)
}

pub fn after_press(start: Story, stroke: LoneStroke) -> Story {
  require start.can_put_off()

  claim result.churn.meetings == start.churn.meetings

  var story = copy start
  story.put_off()
  after_stroke(story, stroke, story.churn.tug.turn)
}

// Gives none unless `rest` keeps him within a tremble of `spot` for as long as a stroke takes. The
// strokes before a rest can still win a meeting as it begins, so it's timed from after that.
pub fn after_rest(start: Story, spot: Int, rest: [Hand], stroke: LoneStroke) -> Story? {
  require start.act == :churning

  claim if result is some(story) { story.churn.meetings == start.churn.meetings }

  if rest.size < start.churn.rhythm().period { return none }
  var story = copy start
  for ticks, hand in rest {
    invariant story.act == :churning and story.churn.meetings == start.churn.meetings
    invariant story.churn.telling == start.churn.telling and story.churn.swaps == start.churn.swaps
    invariant is_resting(story.churn.warm_up, spot, ticks, start.churn.rhythm().period)

    spec before = story.churn.warm_up
    story.tick(hand)
    if not (spot <= story.churn.tug.turn <= spot + tremble) { return none }
    if story.churn.meetings != start.churn.meetings { return none }
    proof rests_on(before, spot, ticks, start.churn.rhythm().period, story.churn.tug.turn)
  }

  after_stroke(story, stroke, spot)
}

// Either the warm-up has started afresh, or every tick of the rest so far has been seen as still.
spec fn is_resting(warm_up: WarmUp, spot: Int, ticks: Int, period: Int) -> Bool {
  size = warm_up.stillness.size
  (warm_up.stage is :undrawn(nearest) and nearest >= spot)
    or (ticks < period
      and ticks <= size
      and every i in size - ticks..size { spot <= warm_up.stillness[i] <= spot + tremble })
}

proof fn rests_on(warm_up: WarmUp, spot: Int, ticks: Int, period: Int, draw: Draw) {
  require ticks >= 0 and is_resting(warm_up, spot, ticks, period) and spot <= draw <= spot + tremble
  require 2 <= period <= 2000

  claim is_resting(warm_up.after_tick(draw, period), spot, ticks + 1, period)
}

fn after_stroke(take story: Story, stroke: LoneStroke, from: Int) -> Story {
  proved require story.act == :churning
  proved require story.churn.warm_up.stage is :undrawn(nearest) and nearest >= from

  claim result.churn.meetings == old story.churn.meetings

  come_back(edit story, stroke.before, from)
  draw_out(edit story, stroke.out)
  turn = story.churn.tug.turn
  come_back(edit story, stroke.back, turn)
  story
}

fn come_back(edit story: Story, hands: [Hand], from: Int) {
  proved require story.act == :churning and story.churn.warm_up.stage is :undrawn(_) | :drawn(_)

  spec is_first = old story.churn.warm_up.stage is :undrawn(start) and start >= from
  claim story.act == :churning and story.churn.meetings == old story.churn.meetings
  claim if is_first { story.churn.warm_up.stage is :undrawn(_) }

  var nearest = from
  for hand in hands {
    invariant story.act == :churning and story.churn.meetings == old story.churn.meetings
    invariant match story.churn.warm_up.stage {
      :undrawn(turned_at) => not is_first or turned_at >= nearest
      :drawn(_) => not is_first
      :back(turned_at) => not is_first and turned_at >= nearest
      :drawn_again => false
    }

    if next_draw(story, hand) > nearest + tremble { return }
    story.tick(hand)
    nearest = min(nearest, story.churn.tug.turn)
  }
}

fn draw_out(edit story: Story, hands: [Hand]) {
  proved require story.act == :churning and story.churn.warm_up.stage is :undrawn(_)

  claim story.act == :churning and story.churn.meetings == old story.churn.meetings
  claim story.churn.warm_up.stage is :undrawn(_) | :drawn(_)

  var furthest = story.churn.tug.turn
  for hand in hands {
    invariant story.act == :churning and story.churn.meetings == old story.churn.meetings
    invariant story.churn.warm_up.stage is :undrawn(_)
      or (story.churn.warm_up.stage is :drawn(turned_at) and turned_at <= furthest)

    if next_draw(story, hand) < furthest - tremble { return }
    story.tick(hand)
    furthest = max(furthest, story.churn.tug.turn)
  }
}

fn next_draw(story: Story, hand: Hand) -> Int {
  story.churn.tug.pulled(hand.wanted_draw(story.churn.tug, story.churn.rhythm())).turn
}
