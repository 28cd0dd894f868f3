// The story that's being played, and the hand that's playing it.
import ./keeping
import ./rules/hand { Hand, Input }
import ./rules/story { Story }
import ./rules/tug { longest_frame, to_seconds }
import ./sound

pub var story = Story.resumed(keeping.last_safe)
var hand = Hand.away
var unplayed_seconds = 0.0

pub fn begin_again() {
  keeping.wipe()
  @story = Story(:first)
  @hand = :away
}

pub fn tell_again() {
  @story = Story(@story.next_telling() else return)
  keeping.save(@story.progress())
}

pub fn put_off() {
  @story.put_off()
  keeping.save(@story.progress())
}

pub fn hear(input: Input) { @hand = @hand.after(input) }

pub fn advance(seconds: F64) {
  before = @story.progress()
  @unplayed_seconds += min(seconds, to_seconds(longest_frame))
  while @unplayed_seconds >= to_seconds(1) {
    @unplayed_seconds -= to_seconds(1)
    @story.tick(@hand)
  }

  now = @story.progress()
  if now != before {
    keeping.save(now, is_meeting: now.meetings > before.meetings)
  }

  sound.accompany(@story.churn)
}
