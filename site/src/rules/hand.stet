// What the player's hand is doing, and what that asks of the serpent once he's wound.
import ./coils { grip_level }
import ./plane { Point }
import ./rhythm { Rhythm }
import ./tug { Tug, pixel }

pub type Hand =
  | away
  // The pointer is at a point of the stage, which stands for a draw of so many pixels.
  | pointing(at: Point, draw: F64)
  | holding_key
  | released_key

// What the page hears. A pointer is either pointing or away. Losing the focus counts as leaving.
pub type Input = pointer(Hand) | key_down | key_up | left_page

pub fn Hand.after(self, input: Input) -> Hand {
  // Nothing takes him from a held key but its release, or leaving the page.
  claim if input is :key_down { result is :holding_key }
  claim if self is :holding_key {
    (result is not :holding_key) == (input is :key_up | :left_page)
  }

  // At any other time the pointer has him.
  claim if self is not :holding_key and input is :pointer(moved) { identical(result, moved) }
  claim if input is :left_page { result is :away }

  match input {
    :pointer(moved) => if self is :holding_key { self } else { moved }
    :key_down => :holding_key
    :key_up => if self is :holding_key { :released_key } else { self }
    :left_page => :away
  }
}

pub const resting_rear = 1.35

pub fn Hand.wanted_draw(self, tug: Tug, rhythm: Rhythm) -> Int {
  // A hand that has let go never draws him, or holds him out.
  claim if self is :away { result == 0 }
  claim if self is :released_key { result < tug.turn }

  // The key draws him as far as the flag, and no further.
  claim if self is :holding_key {
    min(tug.turn + 1, rhythm.length * pixel) <= result <= rhythm.length * pixel
  }

  // A key can't say how far or how fast, so it moves at the treasure's pace, and only the timing
  // is left to the player. It gets to each end a little early, as a hand does.
  pace = rhythm.length * pixel * 3 / rhythm.period
  match self {
    :away => 0
    :pointing(_, draw) => (draw * F64(pixel)).to_int_clamped()
    :holding_key => min(tug.turn + pace, rhythm.length * pixel)
    :released_key => tug.turn - pace
  }
}

// He lifts his head toward a pointer that's above it, and lowers it toward one that's below.
pub fn Hand.wanted_rear(self) -> F64 {
  :pointing(at, _) = self else return resting_rear
  (1.0 + (grip_level - at.y) / 260.0).clamp(0.75, 1.6)
}
