// The serpent is played like a string: he climbs a scale as he's drawn out, and comes down it as
// he's hauled back, so a stroke's length and pace can be heard. A bell marks each meeting.
import ./rules/churn { Churn }
import ./rules/music { Note, Player }
import ./speaker { Speaker }

pub var is_on = false
var player = Player()

pub fn toggle() {
  @is_on = not @is_on
  if @is_on { Speaker.play(music.greeting) } else { Speaker.silence() }
}

pub fn accompany(churn: Churn) {
  for note in @player.listen(churn.tug.turn, churn.meetings) {
    if @is_on { Speaker.play(note) }
  }
}
