// The story that's being played, and the hand that's playing it.
import ./rules/hand { Hand, Input }
import ./rules/story { Story }
import ./rules/tug { longest_frame, to_seconds }
import ./sound

pub var story = Story(:first)
var hand = Hand.away
var unplayed_seconds = 0.0

pub fn begin_again() {
  @story = Story(:first)
  @hand = :away
}

pub fn hear(input: Input) { @hand = @hand.after(input) }

// A key that's let go in another window is never reported.
task let_go_when_unfocused {
  loop {
    await Window.wait_for(["blur"])
    hear(:focus_lost)
  }
}

pub fn advance(seconds: F64) {
  @unplayed_seconds += min(seconds, to_seconds(longest_frame))
  while @unplayed_seconds >= to_seconds(1) {
    @unplayed_seconds -= to_seconds(1)
    @story.tick(@hand)
  }

  sound.accompany(@story.churn)
}
