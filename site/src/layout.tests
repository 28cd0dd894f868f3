import test_tabs { css }
import ./gestures { TrackReach, open_page, reach_of }
import ./rules/coils { Twist, coiled }
import ./rules/plane { heading }
import ./rules/telling { Telling }
import ./rules/tug { Tug, ticks_per_second }

data Canvas { width: Side, height: Side }
type Side = Int where 100 <= it <= 4000

// Whether it shows everything within `margin` of a point of the stage.
fn Canvas.shows(self, at: Point, margin: F64) -> Bool {
  fitted = fit(F64(@width), F64(@height))
  (spot, room) = (fitted.origin + at * fitted.scale, margin * fitted.scale)
  room <= spot.x <= F64(@width) - room and room <= spot.y <= F64(@height) - room
}

test "in any window, all of a wound serpent shows wherever the pointer is" (
  canvas: Canvas,
  twist: Twist,
  x: i16,
  y: i16,
) {
  hand = fit(F64(canvas.width), F64(canvas.height)).hand_at(point(F64(x), F64(y)))
  var tug = Tug()
  for _ in 0..ticks_per_second {
    tug = tug.pulled(hand.wanted_draw(tug, Telling.first.rhythm(:nectar)))
  }

  serpent = coiled(tug, twist, hand.wanted_rear())
  expect serpent.joints.all(joint => canvas.shows(joint.on_stage(), 16.0))

  // His hoods fan out by 86 pixels, and the tip of his crown is 123 beyond his neck.
  expect canvas.shows(serpent.head(), 86.0)
  expect canvas.shows(serpent.head() + heading(serpent.facing()) * 123.0, 2.0)
}

// A window of at least 568 by 320, or 320 by 568.
data Viewport { long: Long, short: Short, is_upright: Bool }
type Long = Int where 568 <= it <= 2600
type Short = Int where 320 <= it <= 1500

const border = 8

// What style.css leaves for the picture.
fn canvas_in(width: Int, height: Int) -> Canvas {
  footer = if height < 520 {
    72
  } else if width < 760 {
    168
  } else if width < 1050 {
    72
  } else {
    88
  }

  Canvas { width: width - 2 * border, height: height - border - footer }
}

test "the canvas is the size that canvas_in says, on both sides of each breakpoint" with test_tabs {
  set_time_limit(3m)
  tab = open_page()
  for width in [320, 479, 480, 568, 759, 760, 1049, 1050] {
    for height in [320, 519, 520, 568, 900] {
      if max(width, height) < 568 { continue }
      tab.resize(width, height)
      (box, canvas) = (tab.bounding_box(css("canvas")), canvas_in(width, height))
      expect (box.width, box.height) == (F64(canvas.width), F64(canvas.height))
    }
  }
}

fn Canvas.fitted(self) -> Layout { fit(F64(@width), F64(@height)) }

// Where on the canvas a flag for this draw stands.
fn Layout.flag_at(self, pixels: Int) -> Point {
  @origin + (@track.rest - point(F64(pixels) * @track.size, 0.0)) * @scale
}

fn expect_room_for_thumb(width: Int, height: Int) {
  canvas = canvas_in(width, height)
  fitted = canvas.fitted()
  expect fitted.scale == min(F64(canvas.width) / 1900.0, F64(canvas.height) / 1030.0)
  expect fitted.flag_at(0).x - fitted.flag_at(Treasure.conch.pixels).x >= 60.0

  TrackReach { top_left, end_of_flags, end_of_lamp } = reach_of(fitted.track)
  margin = F64(24 - border) / fitted.scale
  expect canvas.shows(top_left, margin) and canvas.shows(end_of_flags, margin)
  expect canvas.shows(end_of_lamp, 0.0)

  // The holes meet within 190 pixels of the middle, and above 470. Outside that, the lowest part of
  // any figure is the tortoise's head.
  expect top_left.y > 470.0 or (end_of_lamp.x < -190.0 and top_left.y > 70.0)
}

test "in any window the track has room for a thumb, and covers nothing" (size: Viewport) {
  if size.is_upright {
    expect_room_for_thumb(size.short, size.long)
  } else {
    expect_room_for_thumb(size.long, size.short)
  }
}

test "the track has room for a thumb, and covers nothing, in every window up to 1060 by 860" {
  set_time_limit(2m)
  for width in 320..=1060 {
    for height in 320..=860 {
      if max(width, height) >= 568 { expect_room_for_thumb(width, height) }
    }
  }
}

test "a track that's already large enough keeps its place" (canvas: Canvas) {
  fitted = canvas.fitted()
  if 1900 * canvas.height > 1650 * canvas.width {
    expect fitted.track == Track { rest: point(560.0, 760.0), size: 4.4 }
  } else if 1900 * canvas.height < 1650 * canvas.width and 120.0 * fitted.scale >= 60.0 {
    expect fitted.track == Track { rest: point(-560.0, 126.0), size: 1.0 }
  }
}

fn conchs_flags(width: Int, height: Int) -> List<(F64, F64)> {
  fitted = canvas_in(width, height).fitted()
  [0, 120].map(pixels => fitted.flag_at(pixels)).map(at => (at.x.round(), at.y.round()))
}

expect conchs_flags(1440, 900) == [(292.0, 504.0), (202.0, 504.0)]
expect conchs_flags(390, 800) == [(297.0, 403.0), (193.0, 403.0)]

test "on any canvas, a pointer that goes from flag to flag makes a stroke of the right length" (
  canvas: Canvas,
  treasure: Treasure,
) {
  fitted = canvas.fitted()
  for pixels in [0, treasure.pixels] {
    hand = fitted.hand_at(fitted.flag_at(pixels))
    expect hand is :pointing(_, draw) and draw.is_near(F64(pixels), 0.000001)
  }
}

test "Try another first leaves its corner just when the picture is nearly square" {
  expect perch(800.0, 1000.0) is none and perch(1200.0, 1000.0) is none
  for width in [801.0, 1151.0] {
    expect perch(width, 1000.0) == Perch { drop: 13.3, gap: 28.0 }
  }

  for width in [1152.0, 1199.0] {
    expect perch(width, 1000.0) == Perch { drop: 12.5, gap: 0.0 }
  }
}
