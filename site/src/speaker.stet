// Turns notes into sound. It's a port so that a test can listen.
import browser
import ./rules/music { Note }

pub port Speaker {
  play(note: Note)

  // Stops every note, including those that haven't begun.
  silence()
}

pub data WebAudio {}

// A browser allows sound only after a click, so this is made for the first note.
var audio: AudioContext? = none

pub WebAudio is Speaker {
  fn play(self, note: Note) { strike(note) }
  fn silence(self) { close_audio() }
}

action close_audio() {
  overlap if running

  context = @audio.take() else return
  await context.close()
}

fn strike(note: Note) {
  if @audio is none and window.supports("AudioContext") { @audio = AudioContext() }
  context = @audio else return
  start = context.current_time + note.delay
  match note.voice {
    :string => for harmonic in [1.0, 2.0, 3.0, 4.0] {
      ring(context, note.frequency() * harmonic, 0.06 / harmonic, start, 2.0 / harmonic.sqrt())
    }
    :bell => for overtone in [1.0, 2.76, 5.4] {
      ring(context, note.frequency() * overtone, 0.12 / overtone, start, 4.5 / overtone.sqrt())
    }
  }
}

fn ring(context: AudioContext, frequency: F64, loudness: F64, start: F64, seconds: F64) {
  tone = OscillatorNode(context, frequency: frequency)
  volume = GainNode(context, gain: 0)
  volume.gain.set_value_at_time(0, start)
  volume.gain.linear_ramp_to_value_at_time(loudness, start + 0.008)
  volume.gain.exponential_ramp_to_value_at_time(0.0002, start + seconds)
  tone.connect(volume)
  volume.connect(context.destination)
  tone.start(start)
  tone.stop(start + seconds)
}
