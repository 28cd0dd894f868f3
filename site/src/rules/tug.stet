// The tug between the two teams: how much of Vasuki each has, and how far the mountain has turned.
// Lengths are whole numbers, so that none of him is ever lost to rounding.

pub const ticks_per_second = 120

// The most ticks that are played in one frame. A hidden tab gets no frames, and the story waits.
pub const longest_frame = ticks_per_second / 4

// This many units of length make one pixel of the stage.
pub const pixel = 10_000

pub const serpent_length = 2540 * pixel
pub const coiled_length = 1160 * pixel
pub const resting_neck = 610 * pixel
pub const longest_draw = 260 * pixel

// The most that each team can gain in a tick. The gods haul more slowly than a hand can draw.
pub const fastest_draw = 7 * pixel
pub const fastest_haul = 4 * pixel

pub type Tug {
  // The length between the mountain and his head, which is the asuras' share.
  pub readonly neck: Int,
  // The length between the mountain and the tip of his tail, which is the devas' share.
  pub readonly tail: Int,
  // How far the mountain has turned, measured along the coils.
  pub readonly turn: Int,
}
  claim @neck + coiled_length + @tail == serpent_length
  // The coils never slip on the mountain.
  claim @turn == @neck - resting_neck
  // Neither team is ever pulled off its bank.
  claim 0 <= @turn <= longest_draw

pub fn Tug.new() -> Tug {
  Tug { neck: resting_neck, tail: serpent_length - coiled_length - resting_neck, turn: 0 }
}

// The tug one tick later, when the hand asks for him to be drawn out by `wanted`.
pub fn Tug.pulled(self, wanted: Int) -> Tug {
  // He goes the way that he's led, and never past the hand.
  claim if wanted > @turn and @turn < longest_draw { @turn < result.turn <= wanted }
  claim if wanted < @turn and @turn > 0 { wanted <= result.turn < @turn }
  claim if wanted == @turn { result == self }

  // That holds at the ends of his reach too, where he waits for a hand that has gone past them.
  claim min(@turn, wanted) <= result.turn <= max(@turn, wanted)

  gain = (wanted.clamp(0, longest_draw) - @turn).clamp(-fastest_haul, fastest_draw)
  Tug { neck: @neck + gain, tail: @tail - gain, turn: @turn + gain }
}

// Between any two moments, whatever one team gains the other gives up, and the mountain turns by
// just that much.
pub proof fn gains_are_given_up(earlier: Tug, later: Tug) {
  claim later.neck - earlier.neck == earlier.tail - later.tail
  claim later.turn - earlier.turn == later.neck - earlier.neck
}

pub fn to_pixels(length: Int) -> F64 { F64(length) / F64(pixel) }
pub fn to_seconds(ticks: Int) -> F64 { F64(ticks) / F64(ticks_per_second) }
