// Fits the stage to the canvas, and says what a pointer's position there stands for.
import ./rules/hand { Hand }
import ./rules/plane { Point, point }
import ./rules/treasure { Treasure }

// This leaves room for Vasuki's crown when he's drawn all the way out.
const stage_width = 1900.0
const stage_height = 1030.0
pub const sky_height = 525.0

// `origin` is where the middle of the sea is on the canvas. An upright picture has `headroom`,
// which is the height of the empty sky above the stage.
pub data Layout { origin: Point, scale: F64, track: Track, headroom: F64 }

// The line that strokes are measured along. They start at `rest`, and go to the left.
pub data Track { rest: Point, size: F64 }

pub const track_below_head = Track { rest: point(-560.0, 126.0), size: 1.0 }

// On an upright phone that one would be narrower than a thumb, so a larger one lies below the sea.
const track_below_sea = Track { rest: point(560.0, 760.0), size: 4.4 }
const room_for_track = 620.0

// The conch's flags, which are the closest, are at least 60 of the screen's pixels apart.
const thumb_width = 60.0

// This is enough for the smallest phone. Any more would reach the place where the holes meet.
const most_growth = 2.17

const flag_height = 47.0

pub fn Track.is_below_sea(self) -> Bool { self == track_below_sea }

// Where there's no room below the sea, a small track grows where it is. It grows downward, clear of
// the teams, and into half of any `margin` beside the stage before it grows toward the holes.
fn track_on_sea(scale: F64, margin: F64) -> Track {
  shortest = F64(Treasure.conch.pixels) * scale
  if shortest >= thumb_width { return track_below_head }

  // Half a pixel to spare keeps rounding from leaving it short.
  size = min((thumb_width + 0.5) / shortest, most_growth)
  growth = point(F64(Treasure.nectar.pixels), flag_height) * (size - 1.0)
  Track { rest: track_below_head.rest + point(max(growth.x - margin / 2.0, 0.0), growth.y), size }
}

pub fn fit(width: F64, height: F64) -> Layout {
  scale = max(min(width / stage_width, height / stage_height), 0.01)
  is_upright = height / scale >= stage_height + room_for_track
  used = if is_upright { stage_height + room_for_track } else { stage_height }
  margin = (width / scale - stage_width) / 2.0
  Layout {
    origin: point(width / 2.0, (height - used * scale) / 2.0 + sky_height * scale),
    scale,
    track: if is_upright { track_below_sea } else { track_on_sea(scale, margin) },
    headroom: if is_upright { (height / scale - used) / 2.0 } else { 0.0 },
  }
}

pub fn Layout.hand_at(self, on_canvas: Point) -> Hand {
  at = (on_canvas - @origin) / @scale
  :pointing(at, (@track.rest.x - at.x) / @track.size)
}

expect fit(950.0, 615.0).hand_at(point(145.0, 262.5)) == :pointing(point(-660.0, -100.0), 100.0)
expect fit(450.0, 800.0).track == track_below_sea
