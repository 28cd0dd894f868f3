// Which notes the churning plays. They're from Bhupali, a raga of five notes.
import ./churn { meetings_to_raise }
import ./tug { pixel }

const semitones = [0, 2, 4, 7, 9]
const tonic_hertz = 146.83
const fret_spacing = 48 * pixel

pub type Voice = string | bell

// `step` counts up the scale from the tonic, and `delay` is in seconds.
pub data Note { voice: Voice, step: Int, delay: F64 = 0.0 }

pub const greeting = Note { voice: :string, step: 5 }

pub fn Note.frequency(self) -> F64 {
  tonic_hertz * (F64(@step / semitones.size) + F64(semitones[@step % semitones.size]) / 12.0).exp2()
}

pub type Player { fret: Int, meetings: Int }

pub fn Player.new() -> Player { Player { fret: 0, meetings: 0 } }

// Gives the notes for whatever has happened since it last listened.
pub fn Player.listen(edit self, draw: Int, meetings: Int) -> List<Note> {
  var notes = List<Note>()

  // He has to get most of the way to another fret, so that a hand between two doesn't rattle.
  if (draw - @fret * fret_spacing).abs() > fret_spacing * 3 / 4 {
    @fret = (draw + fret_spacing / 2) / fret_spacing
    notes.push(Note { voice: :string, step: @fret })
  }

  if meetings > @meetings { notes.append(bells(meetings % meetings_to_raise)) }
  @meetings = meetings
  notes
}

// The meeting that raises a treasure is number 0, and gets a whole peal.
fn bells(meeting: Int) -> List<Note> {
  if meeting > 0 { return [Note { voice: :bell, step: 8 + 2 * meeting }] }
  List.filled_by(6, i => Note { voice: :bell, step: 10 + i, delay: 0.22 * F64(i) })
}

test "each fret and each meeting sounds once, and beginning again rings no bell" {
  var player = Player()
  heard = [20, 40, 30, 40, 96, 0].flat_map(draw => player.listen(draw * pixel, 0))
  expect heard.map(note => note.step) == [1, 2, 0]
  expect [1, 1, 2, 3, 0].map(meetings => player.listen(0, meetings).size) == [1, 0, 1, 6, 0]
}

expect greeting.frequency() == 293.66
