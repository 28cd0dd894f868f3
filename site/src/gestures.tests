// Helpers that open the page, play it and look at it. It has no tests of its own.
import json
import math { tau }
import test_tabs { BoundingBox, BrowserTab, TestColor, css, open_blank_tab, wait }
import ./layout { Track }
import ./rules/plane { Point, point }
import ./rules/progress { Progress }
import ./rules/treasure { Treasure }

pub const another = "Try another first"
pub const again = "Tell it again"

// The track's marker, and the middle of a flag's pennant.
pub const marker_color = TestColor { r: 47, g: 165, b: 131, a: 255 }
pub const flag_color = TestColor { r: 216, g: 64, b: 44, a: 255 }

// Few frames make a long story quick to test.
pub fn open_page(
  width: Int = 1280,
  height: Int = 800,
  kept: Progress? = none,
  has_touch_screen: Bool = false,
) -> BrowserTab {
  tab = open_blank_tab()
  if has_touch_screen { tab.add_touch_screen() }
  if kept is some(progress) { tab.store(:local, "story", json.encode(progress)) }
  tab.resize(width, height)
  tab.visit("/")
  tab.set_frame_rate(5)
  wait(400ms)
  tab
}

// So does a small picture.
pub fn open_small(kept: Progress? = none) -> BrowserTab {
  open_page(width: 800, height: 400, kept: kept)
}

pub fn reload(tab: BrowserTab) {
  tab.reload()
  tab.set_frame_rate(5)
  wait(400ms)
}

// Where a point of the stage is on the canvas, in a window that's wider than it's high.
fn on_canvas(tab: BrowserTab, x: F64, y: F64) -> (F64, F64) {
  box = tab.bounding_box(css("canvas"))
  scale = min(box.width / 1900.0, box.height / 1030.0)
  (box.width / 2.0 + x * scale, box.height / 2.0 + (y + 10.0) * scale)
}

// Where the near flag should stand on the canvas, and how far from it one pixel of a draw is.
pub fn find_track(tab: BrowserTab) -> (Point, F64) {
  box = tab.bounding_box(css("canvas"))
  fitted = layout.fit(box.width, box.height)
  (fitted.origin + fitted.track.rest * fitted.scale, fitted.track.size * fitted.scale)
}

// The corners of what's drawn on the stage for the longest stroke: the flags with the marker, and
// then the lamp, which hangs below them.
pub data TrackReach { top_left: Point, end_of_flags: Point, end_of_lamp: Point }

// A flag reaches 34 pixels out, 47 up and 10 down, and the lamp 34 out and 75 down. These are
// measured from the cutouts, and not taken from the code.
pub fn reach_of(track: Track) -> TrackReach {
  TrackReach {
    top_left: track.rest - point(F64(Treasure.nectar.pixels) + 34.0, 47.0) * track.size,
    end_of_flags: track.rest + point(34.0, 10.0) * track.size,
    end_of_lamp: track.rest + point(34.0, 75.0) * track.size,
  }
}

// Where a part of the stage is in the window.
pub fn in_window(tab: BrowserTab, top_left: Point, bottom_right: Point) -> BoundingBox {
  canvas = tab.bounding_box(css("canvas"))
  fitted = layout.fit(canvas.width, canvas.height)
  (corner, size) =
    (fitted.origin + top_left * fitted.scale, (bottom_right - top_left) * fitted.scale)
  BoundingBox { x: canvas.x + corner.x, y: canvas.y + corner.y, width: size.x, height: size.y }
}

pub fn point_to(tab: BrowserTab, x: F64, y: F64) {
  (left, top) = on_canvas(tab, x, y)
  tab.point_at(css("canvas"), left, top)
}

pub fn color_at(tab: BrowserTab, x: F64, y: F64) -> TestColor {
  (left, top) = on_canvas(tab, x, y)
  tab.color_at(css("canvas"), left, top)
}

// Whether there's a green link within 24 pixels of this point, which a pin or an arm may cover.
pub fn is_serpent_at(tab: BrowserTab, x: F64, y: F64) -> Bool {
  [0.0, -8.0, 8.0, -16.0, 16.0, -24.0, 24.0].any(shift => {
    color = color_at(tab, x + shift, y)
    color.g > color.r + 40 and color.g > color.b
  })
}

// Moves the pointer clockwise round the mountain, by eighths of a turn.
pub fn circle(tab: BrowserTab, from: Int, to: Int) {
  for eighth in from..=to {
    angle = tau * F64(eighth) / 8.0
    point_to(tab, 300.0 * angle.cos(), -135.0 + 280.0 * angle.sin())
    wait(200ms)
  }
}

pub fn wind(tab: BrowserTab) {
  circle(tab, 0, 18)
  point_to(tab, -560.0, -200.0)
  wait(3200ms)
}

pub fn draw_by(tab: BrowserTab, pixels: F64) {
  (near, size) = find_track(tab)
  tab.point_at(css("canvas"), near.x - pixels * size, on_canvas(tab, 0.0, -200.0).1)
}

// Draws him out by `length` and lets him back, moving once in each frame.
pub fn stroke(tab: BrowserTab, length: F64, time: Duration) {
  frames = time.ms() / 200
  for frame in 1..=frames {
    draw_by(tab, length * (1.0 - (tau * F64(frame) / F64(frames)).cos()) / 2.0)
    wait(200ms)
  }
}

pub fn even_stroke(tab: BrowserTab, length: F64, time: Duration) {
  frames = time.ms() / 200
  for frame in 1..=frames {
    draw_by(tab, length * 2.0 * F64(min(frame, frames - frame)) / F64(frames))
    wait(200ms)
  }
}

// The headline, and the line below it.
pub fn caption(tab: BrowserTab) -> List<Text> { tab.texts(css(".inscription p")) }

// How full each bead is, in percent.
pub fn beads(tab: BrowserTab) -> List<Int> {
  List.filled_by(7, i => {
    style = tab.attribute(css(".tally span:nth-child({i + 1})"), "style") else ""
    [0, 33, 66, 100].first_where(full => style.contains("100% {full}%")) else panic("{style}")
  })
}

pub fn wind_by_key(tab: BrowserTab) {
  tab.key_down("left")
  wait(5s)
  tab.key_up("left")
  wait(3s)
}

pub fn key_stroke(tab: BrowserTab, time: Duration) {
  tab.key_down("left")
  wait(time / 2)
  tab.key_up("left")
  wait(time / 2)
}

// A stroke's time for each treasure in turn, whose halves are each a whole number of frames.
pub const key_times = [2s, 2800ms, 4s, 1200ms, 4800ms, 2400ms, 6s]

// Keeps a rhythm until the headline changes, and gives the new one.
pub fn raise_by_key(tab: BrowserTab, time: Duration) -> Text {
  clue = caption(tab)[0]
  for _ in 0..12 {
    key_stroke(tab, time)
    if caption(tab)[0] != clue { break }
  }

  caption(tab)[0]
}

table title_of(treasure: Treasure) -> Str {
  :poison   => "Halahala, the poison"
  :moon     => "Chandra, the moon"
  :cow      => "Kamadhenu, the cow of plenty"
  :conch    => "Shankha, the conch"
  :elephant => "Airavata, the white elephant"
  :tree     => "Parijata, the flowering tree"
  :nectar   => "Amrita, the nectar of immortality"
}

// Raises each of these by the key, at its pace, and waits for it to rise.
pub fn expect_to_raise(tab: BrowserTab, treasures: [(Treasure, Duration)]) {
  raised_before = beads(tab).count(full => full == 100)
  for i, (treasure, time) in treasures {
    expect tab.name_of(css(".tally")) == "{raised_before + i} of 7 raised"
    title = raise_by_key(tab, time)
    expect title == title_of(treasure) and not tab.is_visible(another) and not tab.is_visible(again)
    while caption(tab)[0] == title { wait(1s) }
  }
}

// Whether he comes to rest well out from the mountain.
pub fn is_drawn_out(tab: BrowserTab) -> Bool {
  wait(1200ms)
  is_serpent_at(tab, -700.0, -93.0)
}
