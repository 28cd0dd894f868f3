// How far one stroke goes, as the coach measures it: from a far end, back, and out to the next.
import ./tug { longest_draw, pixel }

// A hand has only turned round once it has come back this far. That's less than the warm-up's
// tremble on purpose, so that strokes which are too small to win anything still get help.
const least_turn = 14 * pixel

// One end of a stroke, and the tick at which the hand left it. Vasuki stops at each end of his
// reach, but the hand can run on.
data End { draw: Int, hand: Int, left_at: Int }

pub type Swing { near: End, far: End, is_drawing: Bool }

pub fn Swing.new(draw: Int, now: Int) -> Swing {
  here = End { draw, hand: draw, left_at: now }
  Swing { near: here, far: here, is_drawing: false }
}

pub fn Swing.follow(edit self, draw: Int, hand: Int, now: Int) {
  if @is_drawing {
    @far.draw = max(@far.draw, draw)
    @far.hand = max(@far.hand, hand)
    if hand == @far.hand { @far.left_at = now }
  } else {
    @near.draw = min(@near.draw, draw)
    @near.hand = min(@near.hand, hand)
    if hand == @near.hand { @near.left_at = now }
    @far = End { draw, hand, left_at: now }
    @is_drawing = draw > @near.draw + least_turn
  }
}

// Whether he has turned back from the far end, now that he's `draw` out.
pub fn Swing.has_ended(self, draw: Int) -> Bool { draw < @far.draw - least_turn }

pub fn Swing.length(self) -> Int { @far.draw - @near.draw }

pub fn Swing.hand_length(self) -> Int { @far.hand - @near.hand }

pub fn Swing.hand_length_within_reach(self) -> Int {
  min(@far.hand, longest_draw) - max(@near.hand, 0)
}

// A wait at a flag counts with the way there, so for the key this is how long it was held.
pub fn Swing.ticks_outward(self) -> Int { @far.left_at - @near.left_at }
