// Phones and other small windows: the captions fit, and a finger has room to churn.
import json
import math { tau }
import test_tabs { BrowserTab, css, wait }
import ./gestures {
  caption, find_track, flag_color, key_times, open_page, raise_by_key, reload, stroke, wind_by_key,
}
import ./rules/playing { first, kept_after }
import ./rules/telling { Telling }
import ./rules/treasure { Treasure }

with test_tabs

test "the page fits a phone either way up, and the picture keeps its size as the words change" {
  set_time_limit(3m)
  (width, height) = each((360, 740), (740, 360), (568, 320))
  tab = open_page(width: width, height: height)
  picture = tab.bounding_box(css("canvas"))
  wind_by_key(tab)
  expect tab.bounding_box(css("canvas")) == picture and picture.height > 0.65 * F64(height)
  expect not tab.overflows_horizontally(css("html"))
  words = tab.bounding_box(css(".inscription"))
  expect not words.overlaps(picture) and words.y + words.height <= F64(height)
}

// Small windows, on both sides of each size at which the border is laid out anew.
const small_windows = [
  (320, 568), (480, 320), (639, 360), (640, 360), (759, 360), (760, 360), (639, 520), (640, 520),
  (759, 520), (760, 520), (1050, 520),
]

fn expect_room_in_small_windows(tab: BrowserTab) {
  for (width, height) in small_windows {
    tab.resize(width, height)
    parts = ["canvas", ".inscription", ".telling", ".tally", ".controls"].map(
      part => tab.bounding_box(css(part))
    )
    expect parts[0].height > 0.65 * F64(height)
    for i, part in parts {
      expect part.x + part.width <= F64(width) and part.y + part.height <= F64(height)
      expect not parts[..i].any(other => other.overlaps(part))
    }
  }

  tab.resize(640, 360)
}

test "small windows have room for the picture, and for each treasure's longest captions" {
  set_time_limit(10m)
  tab = open_page(width: 640, height: 360)
  expect_room_in_small_windows(tab)
  wind_by_key(tab)
  for time in key_times {
    // Five small strokes and a rest bring the longest hint.
    for _ in 0..5 { stroke(tab, 30.0, 400ms) }
    wait(15s)
    expect caption(tab)[1].contains("lamp")
    expect_room_in_small_windows(tab)
    title = raise_by_key(tab, time)
    expect_room_in_small_windows(tab)
    while caption(tab)[0] == title { wait(2s) }
  }

  expect_room_in_small_windows(tab)
}

test "small windows have room for the later tellings' clues, and for the end of the last" {
  set_time_limit(10m)
  tab = open_page(width: 640, height: 360)
  telling = each(Telling.second, Telling.third)
  for meetings in 3..=21 by 3 {
    tab.store(:local, "story", json.encode(kept_after(meetings, telling: telling)))
    reload(tab)
    expect_room_in_small_windows(tab)
  }
}

test "on an upright phone, a finger that goes from flag to flag raises the poison" {
  set_time_limit(3m)
  tab = open_page(width: 390, height: 800)
  wind_by_key(tab)
  wait(1s)

  // The track lies below the sea, and is 4.4 times its usual size.
  box = tab.bounding_box(css("canvas"))
  scale = box.width / 1900.0
  (near, length, level) = (1510.0 * scale, 170.0 * 4.4 * scale, box.height / 2.0 + 460.0 * scale)
  for x in [near + 44.0 * scale, near - length - 44.0 * scale] {
    expect tab.color_at(css("canvas"), x, level - 150.0 * scale) == flag_color
  }

  tab.finger_down(css("canvas"), near, level)
  for frame in 1..=6 * 9 {
    tab.finger_move(
      css("canvas"),
      near - length * (1.0 - (tau * F64(frame) / 9.0).cos()) / 2.0,
      level,
    )
    wait(200ms)
  }

  expect caption(tab)[0] == "Halahala, the poison"
}

// Checks that the flags are drawn at least `apart`, and follows the lamp between them.
fn raise_by_finger(tab: BrowserTab, treasure: Treasure, apart: F64) -> Text {
  wait(1s)
  (near, size) = find_track(tab)
  length = F64(treasure.pixels) * size
  expect length >= apart
  for x in [near.x + 10.0 * size, near.x - length - 10.0 * size] {
    expect tab.color_at(css("canvas"), x, near.y - 34.0 * size) == flag_color
  }

  (clue, frames) = (caption(tab)[0], Telling.first.milliseconds(treasure) / 200)
  tab.finger_down(css("canvas"), near.x, near.y)
  for frame in 1..=first(treasure).most_strokes() * frames {
    share = (1.0 - (tau * F64(frame) / F64(frames)).cos()) / 2.0
    tab.finger_move(css("canvas"), (near.x - length * share).round(), near.y)
    wait(200ms)
    words = caption(tab)
    if words[0] != clue { break }
    expect not words[1].starts_with("More")
  }

  tab.finger_up()
  caption(tab)[0]
}

test "on a sideways phone the flags are a thumb apart, and a finger between them raises treasures" {
  set_time_limit(10m)
  (width, height) = each((568, 320), (844, 390))
  tab = open_page(width: width, height: height)
  wind_by_key(tab)
  for i, treasure in Treasure.all {
    title = match treasure {
      :conch => raise_by_finger(tab, treasure, 60.0)
      :nectar => raise_by_finger(tab, treasure, 125.0)
      else => raise_by_key(tab, key_times[i])
    }

    expect tab.name_of(css(".tally")) == "{i + 1} of 7 raised"
    while caption(tab)[0] == title { wait(2s) }
  }
}
