// Gestures that are interrupted, and a phone.
import json
import math { tau }
import test_tabs { BrowserTab, TestColor, becomes_true, css, wait }
import ./gestures {
  caption, circle, color_at, find_track, flag_color, is_serpent_at, key_times, marker_color,
  open_page, open_small, point_to, raise_by_key, reload, stroke, wind_by_key,
}
import ./rules/plane { Point }
import ./rules/playing { first, kept_after }
import ./rules/telling { Telling }
import ./rules/treasure { Treasure }

with test_tabs

fn is_drawn_out(tab: BrowserTab) -> Bool {
  wait(1200ms)
  is_serpent_at(tab, -700.0, -93.0)
}

test "a mouse that overshoots on the left still pulls, and one that leaves elsewhere lets go" {
  set_time_limit(3m)
  tab = open_page()
  wind_by_key(tab)
  point_to(tab, -600.0, -200.0)
  tab.point_at(css("main"), 2.0, 200.0)
  expect is_drawn_out(tab)
  point_to(tab, -820.0, -200.0)
  tab.hover(css("h1"))
  expect not is_drawn_out(tab)
}

test "a second finger is ignored, and the gods haul him back when the touch ends" {
  set_time_limit(3m)
  tab = open_page()
  wind_by_key(tab)
  tab.finger_down(css("canvas"), 40.0, 200.0)
  tab.finger_down(css("canvas"), 900.0, 200.0, finger: 2)
  tab.finger_up(finger: 2)
  expect is_drawn_out(tab)
  tab.cancel_touch()
  expect not is_drawn_out(tab)
  tab.finger_down(css("canvas"), 40.0, 200.0)
  expect is_drawn_out(tab)
  tab.finger_up()
  expect not is_drawn_out(tab)
}

test "the page fits a phone either way up, and the picture keeps its size as the words change" {
  set_time_limit(3m)
  (width, height) = each((360, 740), (740, 360), (568, 320))
  tab = open_page(width: width, height: height)
  picture = tab.bounding_box(css("canvas"))
  wind_by_key(tab)
  expect tab.bounding_box(css("canvas")) == picture and picture.height > 0.65 * F64(height)
  expect not tab.overflows_horizontally(css("html"))
  words = tab.bounding_box(css(".inscription"))
  expect not words.overlaps(picture) and words.y + words.height <= F64(height)
}

// Small windows, on both sides of each size at which the border is laid out anew.
const small_windows = [
  (320, 568), (480, 320), (639, 360), (640, 360), (759, 360), (760, 360), (639, 520), (640, 520),
  (759, 520), (760, 520), (1050, 520),
]

fn expect_room_in_small_windows(tab: BrowserTab) {
  for (width, height) in small_windows {
    tab.resize(width, height)
    parts = ["canvas", ".inscription", ".telling", ".tally", ".controls"].map(
      part => tab.bounding_box(css(part))
    )
    expect parts[0].height > 0.65 * F64(height)
    for i, part in parts {
      expect part.x + part.width <= F64(width) and part.y + part.height <= F64(height)
      expect not parts[..i].any(other => other.overlaps(part))
    }
  }

  tab.resize(640, 360)
}

test "small windows have room for the picture, and for each treasure's longest captions" {
  set_time_limit(10m)
  tab = open_page(width: 640, height: 360)
  expect_room_in_small_windows(tab)
  wind_by_key(tab)
  for time in key_times {
    // Five small strokes and a rest bring the longest hint.
    for _ in 0..5 { stroke(tab, 30.0, 400ms) }
    wait(15s)
    expect caption(tab)[1].contains("lamp")
    expect_room_in_small_windows(tab)
    title = raise_by_key(tab, time)
    expect_room_in_small_windows(tab)
    while caption(tab)[0] == title { wait(2s) }
  }

  expect_room_in_small_windows(tab)
}

test "they have room for the later tellings' clues, and for the end of the last" {
  set_time_limit(10m)
  tab = open_page(width: 640, height: 360)
  telling = each(Telling.second, Telling.third)
  for meetings in 3..=21 by 3 {
    tab.store(:local, "story", json.encode(kept_after(meetings, telling: telling)))
    reload(tab)
    expect_room_in_small_windows(tab)
  }
}

// Hiding a tab takes the focus from its window.
fn leave_and_return(tab: BrowserTab, time: Duration) {
  tab.hide()
  wait(time)
  tab.show()
}

test "a pointer lets go when the window loses focus, and takes hold again when it moves" {
  set_time_limit(3m)
  tab = open_page()
  wind_by_key(tab)
  for x in [-820.0, -830.0] {
    point_to(tab, x, -200.0)
    expect is_drawn_out(tab)
    leave_and_return(tab, 1s)
    expect not is_drawn_out(tab)
  }
}

// Whether the bead between the flags comes to rest this far out.
fn is_drawn_by(tab: BrowserTab, pixels: F64) -> Bool {
  wait(1200ms)
  color_at(tab, -560.0 - pixels, 126.0) == marker_color
}

test "a held key lets go when the window loses focus, though its release is never heard" {
  set_time_limit(3m)
  tab = open_page()
  wind_by_key(tab)
  tab.key_down("left")
  expect is_drawn_by(tab, 170.0)
  leave_and_return(tab, 1s)
  expect is_drawn_by(tab, 0.0)
  tab.key_up("left")
  tab.key_down("left")
  expect is_drawn_by(tab, 170.0)
}

test "a held key keeps him at the flag as the mouse moves and leaves, and then hands him over" {
  set_time_limit(3m)
  tab = open_page()
  wind_by_key(tab)
  tab.key_down("left")
  expect is_drawn_by(tab, 170.0)
  point_to(tab, 0.0, -200.0)
  expect is_drawn_by(tab, 170.0)
  tab.hover(css("h1"))
  expect is_drawn_by(tab, 170.0)
  tab.key_up("left")
  expect is_drawn_by(tab, 0.0)
  point_to(tab, -645.0, 126.0)
  expect is_drawn_by(tab, 85.0)
}

test "a held key goes on winding him as the mouse moves and leaves" {
  set_time_limit(3m)
  tab = open_small()
  tab.key_down("left")
  wait(1s)
  point_to(tab, 0.0, -200.0)
  wait(1s)
  tab.hover(css("h1"))
  wait(3s)
  expect caption(tab)[0] == "His coils close on Mount Mandara."
}

test "the key holds on as the focus moves within the page, and can be let go in a dialog" {
  set_time_limit(3m)
  tab = open_page()
  wind_by_key(tab)
  tab.focus("Sound")
  tab.key_down("left")
  tab.click("The story")
  expect is_drawn_by(tab, 170.0)
  tab.key_up("left")
  expect is_drawn_by(tab, 0.0)
}

test "the story waits for a tab that's hidden" {
  set_time_limit(3m)
  tab = open_page()
  circle(tab, 0, 18)
  leave_and_return(tab, 1m)
  wait(1s)
  expect caption(tab)[0] == "His coils close on Mount Mandara."
  wait(2s)
  expect caption(tab)[0] == "Something dark lies near. Brisk strokes will stir it."
}

// Lines of twelve points that cross a far wave, a lily, the tortoise's flipper and the arrows.
const ornaments = [
  (point(-140.0, -44.0), point(0.0, 3.0)),
  (point(750.0, 300.0), point(7.0, 0.0)),
  (point(130.0, 55.0), point(0.0, 5.0)),
  (point(-33.0, -455.0), point(6.0, 0.0)),
]

fn colors_along(tab: BrowserTab, lines: [(Point, Point)]) -> List<List<TestColor>> {
  wait(1400ms)
  lines.map(((start, step)) => {
    List.filled_by(12, i => color_at(tab, start.x + step.x * F64(i), start.y + step.y * F64(i)))
  })
}

fn which_ornaments_move(tab: BrowserTab) -> List<Bool> {
  (before, after) = (colors_along(tab, ornaments), colors_along(tab, ornaments))
  List.filled_by(ornaments.size, i => before[i] != after[i])
}

test "the ornaments keep still for just as long as reduced motion is asked for" {
  set_time_limit(3m)
  tab = open_page()
  for is_reduced in [false, true, false] {
    tab.set_reduced_motion(is_reduced)
    expect which_ornaments_move(tab) == List.filled(4, not is_reduced)
  }
}

test "with reduced motion he's still led and drawn, and the poison still rises" {
  set_time_limit(3m)
  tab = open_page()
  tab.set_reduced_motion(true)
  wind_by_key(tab)
  point_to(tab, -820.0, -200.0)
  expect is_drawn_out(tab)
  expect raise_by_key(tab, 2s) == "Halahala, the poison"
  expect not is_drawn_out(tab)
}

// Whether a treasure moves while it's held up to be seen, which begins 2.6 seconds into its rising.
fn moves_while_held_up(tab: BrowserTab) -> Bool {
  before = List.filled_by(25, i => color_at(tab, 110.0 - 3.0 * F64(i), 313.0))
  wait(600ms)
  before != List.filled_by(25, i => color_at(tab, 110.0 - 3.0 * F64(i), 313.0))
}

// Keeps a rhythm, and stops in the very frame in which the headline changes.
fn churn_until_rising(tab: BrowserTab, time: Duration) {
  clue = caption(tab)[0]
  for half in 0..24 {
    if half % 2 == 0 { tab.key_down("left") }
    has_risen = becomes_true(time / 2, () => caption(tab)[0] != clue)
    if half % 2 == 0 { tab.key_up("left") }
    if has_risen { return }
  }

  panic("nothing rose")
}

test "the poison flickers, unless reduced motion is asked for" {
  set_time_limit(3m)
  is_reduced = each(false, true)
  tab = open_small()
  tab.set_reduced_motion(is_reduced)
  wind_by_key(tab)
  churn_until_rising(tab, 2s)
  wait(2600ms)
  expect moves_while_held_up(tab) == not is_reduced
}

// Lines that cross a star, a petal, the cow's back, the nectar's pot and its rays.
const morning_ornaments = [
  (point(-401.0, -502.0), point(1.4, 0.0)),
  (point(-868.0, -138.0), point(4.0, 0.0)),
  (point(-507.0, -488.0), point(0.0, 2.0)),
  (point(0.0, 305.0), point(0.0, 3.0)),
  (point(180.0, 240.0), point(0.0, 6.0)),
]

test "with reduced motion, no treasure sways as it's shown, and the morning is still" {
  set_time_limit(10m)
  tab = open_small()
  tab.set_reduced_motion(true)
  wind_by_key(tab)
  for time in key_times {
    churn_until_rising(tab, time)
    title = caption(tab)[0]
    wait(2600ms)
    expect not moves_while_held_up(tab)
    while caption(tab)[0] == title { wait(2s) }
  }

  // The sea shows between the rays, so it has to come to rest.
  wait(15s)
  tab.resize(1280, 800)
  still = colors_along(tab, morning_ornaments)
  expect colors_along(tab, morning_ornaments) == still
  tab.set_reduced_motion(false)
  (moved, moved_again) =
    (colors_along(tab, morning_ornaments), colors_along(tab, morning_ornaments))
  for i, colors in still { expect moved[i] != colors or moved_again[i] != colors }
}

test "the story keeps its pace on a screen that's quicker or slower than its ticks" {
  set_time_limit(5m)
  tab = open_small()
  wind_by_key(tab)
  tab.set_frame_rate(each(50, 144))
  wait(200ms)

  // The key covers the poison's 170 pixels in a third of its 1.8 seconds.
  tab.key_down("left")
  wait(480ms)
  (near, size) = find_track(tab)
  expect tab.color_at(css("canvas"), near.x - 136.0 * size, near.y) == marker_color
}

test "with Alt or Command, the key is left to the browser" {
  set_time_limit(3m)
  tab = open_page()
  wind_by_key(tab)
  for (modifier, pixels) in [("alt", 0.0), ("meta", 0.0), ("shift", 170.0)] {
    tab.key_down(modifier)
    tab.key_down("left")
    expect is_drawn_by(tab, pixels)
    tab.key_up("left")
    tab.key_up(modifier)
  }
}

test "on an upright phone, a finger that goes from flag to flag raises the poison" {
  set_time_limit(3m)
  tab = open_page(width: 390, height: 800)
  wind_by_key(tab)
  wait(1s)

  // The track lies below the sea, and is 4.4 times its usual size.
  box = tab.bounding_box(css("canvas"))
  scale = box.width / 1900.0
  (near, length, level) = (1510.0 * scale, 170.0 * 4.4 * scale, box.height / 2.0 + 460.0 * scale)
  for x in [near + 44.0 * scale, near - length - 44.0 * scale] {
    expect tab.color_at(css("canvas"), x, level - 150.0 * scale) == flag_color
  }

  tab.finger_down(css("canvas"), near, level)
  for frame in 1..=6 * 9 {
    tab.finger_move(
      css("canvas"),
      near - length * (1.0 - (tau * F64(frame) / 9.0).cos()) / 2.0,
      level,
    )
    wait(200ms)
  }

  expect caption(tab)[0] == "Halahala, the poison"
}

// How many of the canvas's pixels are white, down a line through the elephant's hind leg.
fn white_in_sky(tab: BrowserTab) -> Int {
  List.filled_by(60, y => tab.color_at(css("canvas"), 281.0, F64(y + 10))).count(it => it.g > 200)
}

test "on an upright phone, a treasure flies up to the empty sky and rests there, much larger" {
  set_time_limit(3m)
  tab = open_page(width: 390, height: 800, kept: kept_after(15, is_rising: true))
  expect white_in_sky(tab) < 5
  for time in [6200ms, 2s] {
    wait(time)

    // He used to be 27 pixels tall in all. Now that's just from his back to his foot.
    expect white_in_sky(tab) > 30
  }
}

// Checks that the flags are drawn at least `apart`, and follows the lamp between them.
fn raise_by_finger(tab: BrowserTab, treasure: Treasure, apart: F64) -> Text {
  wait(1s)
  (near, size) = find_track(tab)
  length = F64(treasure.pixels) * size
  expect length >= apart
  for x in [near.x + 10.0 * size, near.x - length - 10.0 * size] {
    expect tab.color_at(css("canvas"), x, near.y - 34.0 * size) == flag_color
  }

  (clue, frames) = (caption(tab)[0], Telling.first.milliseconds(treasure) / 200)
  tab.finger_down(css("canvas"), near.x, near.y)
  for frame in 1..=first(treasure).most_strokes() * frames {
    share = (1.0 - (tau * F64(frame) / F64(frames)).cos()) / 2.0
    tab.finger_move(css("canvas"), (near.x - length * share).round(), near.y)
    wait(200ms)
    words = caption(tab)
    if words[0] != clue { break }
    expect not words[1].starts_with("More")
  }

  tab.finger_up()
  caption(tab)[0]
}

test "on a sideways phone the flags are a thumb apart, and a finger between them raises treasures" {
  set_time_limit(10m)
  (width, height) = each((568, 320), (844, 390))
  tab = open_page(width: width, height: height)
  wind_by_key(tab)
  for i, treasure in Treasure.all {
    title = match treasure {
      :conch => raise_by_finger(tab, treasure, 60.0)
      :nectar => raise_by_finger(tab, treasure, 125.0)
      else => raise_by_key(tab, key_times[i])
    }

    expect tab.name_of(css(".tally")) == "{i + 1} of 7 raised"
    while caption(tab)[0] == title { wait(2s) }
  }
}

test "his heads are still in the picture at the far flag of the longest stroke" {
  set_time_limit(3m)
  tab = open_page(width: 1024, height: 768)
  wind_by_key(tab)
  point_to(tab, -810.0, 126.0)
  expect is_drawn_out(tab)

  // There's only night sky down this part of the left edge.
  for y in 190..300 by 3 {
    color = tab.color_at(css("canvas"), 0.0, F64(y))
    expect color.r < 60 and color.g < 60
  }
}
