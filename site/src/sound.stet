// The serpent is played like a string: he climbs a scale as he's drawn out, and comes down it as
// he's hauled back, so a stroke's length and pace can be heard. A bell marks each meeting.
import browser
import ./rules/churn { Churn }
import ./rules/music { Note, Player }

pub var is_on = false
var player = Player()

// A browser allows sound only after a click, so this is made when it's first turned on.
var audio: AudioContext? = none

pub fn toggle() {
  @is_on = not @is_on
  if @audio is none and window.supports("AudioContext") { @audio = AudioContext() }
  play(music.greeting)
}

pub fn accompany(churn: Churn) {
  for note in @player.listen(churn.tug.turn, churn.meetings) { play(note) }
}

fn play(note: Note) {
  if not @is_on { return }
  context = @audio else return
  start = context.current_time + note.delay
  match note.voice {
    :string => for harmonic in [1.0, 2.0, 3.0, 4.0] {
      ring(context, note.frequency() * harmonic, 0.06 / harmonic, start, 2.0 / harmonic.sqrt())
    }
    :bell => for overtone in [1.0, 2.76, 5.4] {
      ring(context, note.frequency() * overtone, 0.12 / overtone, start, 4.5 / overtone.sqrt())
    }
  }
}

fn ring(context: AudioContext, frequency: F64, loudness: F64, start: F64, seconds: F64) {
  tone = OscillatorNode(context, frequency: frequency)
  volume = GainNode(context, gain: 0)
  volume.gain.set_value_at_time(0, start)
  volume.gain.linear_ramp_to_value_at_time(loudness, start + 0.008)
  volume.gain.exponential_ramp_to_value_at_time(0.0002, start + seconds)
  tone.connect(volume)
  volume.connect(context.destination)
  tone.start(start)
  tone.stop(start + seconds)
}
