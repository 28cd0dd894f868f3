// Fits the stage to the canvas, says what a pointer's position there stands for, and keeps
// "Try another first" clear of the track.
import ./rules/hand { Hand }
import ./rules/plane { Point, point }
import ./rules/treasure { Treasure }

// This leaves room for Vasuki's crown when he's drawn all the way out.
const stage_width = 1900.0
const stage_height = 1030.0
pub const sky_height = 525.0

// `origin` is where the middle of the sea is on the canvas. An upright picture has `headroom`,
// which is the height of the empty sky above the stage.
pub data Layout { origin: Point, scale: F64, track: Track, headroom: F64 }

// The line that strokes are measured along. They start at `rest`, and go to the left.
pub data Track { rest: Point, size: F64 }

pub const track_below_head = Track { rest: point(-560.0, 126.0), size: 1.0 }

// On an upright phone that one would be narrower than a thumb, so a larger one lies below the sea.
// "Try another first" follows it up and down. If you move it, check `is_nearly_square` too.
const track_below_sea = Track { rest: point(560.0, 760.0), size: 4.4 }
const room_for_track = 620.0
const upright_height = stage_height + room_for_track

// The conch's flags, which are the closest, are at least 60 of the screen's pixels apart.
const thumb_width = 60.0

// This is enough for the smallest phone. Any more would reach the place where the holes meet.
const most_growth = 2.17

pub const flag_height = 47.0

pub fn Track.is_below_sea(self) -> Bool { self == track_below_sea }

// Where there's no room below the sea, a small track grows where it is. It grows downward, clear of
// the teams, and into half of any `margin` beside the stage before it grows toward the holes.
fn track_on_sea(scale: F64, margin: F64) -> Track {
  shortest = F64(Treasure.conch.pixels) * scale
  if shortest >= thumb_width { return track_below_head }

  // Half a pixel to spare keeps rounding from leaving it short.
  size = min((thumb_width + 0.5) / shortest, most_growth)
  growth = point(F64(Treasure.nectar.pixels), flag_height) * (size - 1.0)
  Track { rest: track_below_head.rest + point(max(growth.x - margin / 2.0, 0.0), growth.y), size }
}

pub fn fit(width: F64, height: F64) -> Layout {
  scale = max(min(width / stage_width, height / stage_height), 0.01)
  is_upright = height / scale >= upright_height
  used = if is_upright { upright_height } else { stage_height }
  margin = (width / scale - stage_width) / 2.0
  Layout {
    origin: point(width / 2.0, (height - used * scale) / 2.0 + sky_height * scale),
    scale,
    track: if is_upright { track_below_sea } else { track_on_sea(scale, margin) },
    headroom: if is_upright { (height / scale - used) / 2.0 } else { 0.0 },
  }
}

// Where the bottom of "Try another first" lies when it can't be in its corner. That's `drop`
// percent of the picture's width below the picture's middle, less `gap` of the screen's pixels.
pub data Perch { drop: F64, gap: F64 }

// How far below an upright picture's middle the flags' tops are, in the stage's pixels.
const drop_to_flags =
  sky_height + track_below_sea.rest.y - flag_height * track_below_sea.size - upright_height / 2.0

// A thumb on a flag needs 24 of the screen's pixels above it, and this has 4 to spare.
const above_flags = Perch { drop: percent_of_width(drop_to_flags), gap: 28.0 }

// While the track is still on the sea, the button keeps just above where those flags would be.
const beside_sea = Perch { drop: percent_of_width(drop_to_flags - 16.0), gap: 0.0 }

// To the nearest tenth. The stage fills the width of any picture that's nearly square.
fn percent_of_width(pixels: F64) -> F64 { (1000.0 * pixels / stage_width).round() / 10.0 }

// A taller picture has room for the button under the track, and a wider one has its track on the
// sea. putting_off_page.tests checks that the button keeps clear, in windows of many shapes.
fn is_nearly_square(width: F64, height: F64) -> Bool { 4.0 * height < 5.0 * width < 6.0 * height }

// Gives none if the button can stay in the bottom right corner, where style.css puts it.
pub fn perch(width: F64, height: F64) -> Perch? {
  if not is_nearly_square(width, height) { return none }
  if fit(width, height).track.is_below_sea() { above_flags } else { beside_sea }
}

pub fn Layout.hand_at(self, on_canvas: Point) -> Hand {
  at = (on_canvas - @origin) / @scale
  :pointing(at, (@track.rest.x - at.x) / @track.size)
}

expect fit(950.0, 615.0).hand_at(point(145.0, 262.5)) == :pointing(point(-660.0, -100.0), 100.0)
expect fit(450.0, 800.0).track == track_below_sea
