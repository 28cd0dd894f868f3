// "Try another first", as the page plays it.
import json
import test_tabs { BoundingBox, BrowserTab, TestColor, css, wait }
import ./gestures {
  another, beads, caption, color_at, even_stroke, expect_to_raise, find_track, in_window,
  marker_color, open_page, open_small, raise_by_key, reach_of, reload, stroke, wind_by_key,
}
import ./layout
import ./rules/plane { point }
import ./rules/playing { kept_after }
import ./rules/progress { Progress }
import ./rules/treasure { Treasure }

with test_tabs

const seek_cow = "Something gentle waits for long, unhurried strokes."

fn make_wrong_strokes(tab: BrowserTab, sought: Treasure, times: Int) {
  for _ in 0..times { even_stroke(tab, F64(sought.pixels), 1200ms) }
}

fn put_off(tab: BrowserTab, sought: Treasure) {
  make_wrong_strokes(tab, sought, 8)
  tab.click(another)
}

// Looks along the track for the lamp's red flame, which hangs below it.
fn is_lamp_drawn(tab: BrowserTab) -> Bool {
  (near, size) = find_track(tab)
  List
    .filled_by(
      65,
      i => tab.color_at(css("canvas"), near.x - 4.0 * F64(i) * size, near.y + 30.0 * size),
    )
    .any(color => color.r > 200 and color.g < 120)
}

// Whether the moon, Shiva's crescent and the elephant are in the sky.
fn has_moon(tab: BrowserTab) -> Bool { color_at(tab, -716.0, -432.0).b > 200 }
fn has_crescent(tab: BrowserTab) -> Bool { color_at(tab, 723.0, -475.0).b > 200 }
fn has_elephant(tab: BrowserTab) -> Bool { color_at(tab, 276.0, -386.0).b > 230 }

test "the moon is put off for the cow, and is then sought with a clue that's true" {
  set_time_limit(10m)
  tab = open_page(kept: kept_after(3))
  make_wrong_strokes(tab, :moon, 2)
  expect not tab.is_visible(another)
  make_wrong_strokes(tab, :moon, 6)
  expect is_lamp_drawn(tab)
  tab.click(another)
  expect caption(tab) == [seek_cow, "Go from flag to flag, and watch the holes."]
  wait(5s)
  expect not is_lamp_drawn(tab) and not tab.is_visible(another)
  expect beads(tab) == [100, 0, 0, 0, 0, 0, 0]

  for _ in 0..6 { even_stroke(tab, 220.0, 4s) }
  expect tab.name_of(css("canvas")).ends_with("the poison; Kamadhenu, the cow of plenty.")
  wait(7s)
  expect beads(tab) == [100, 100, 0, 0, 0, 0, 0] and color_at(tab, -507.0, -464.0).r > 200
  expect not has_moon(tab) and not has_crescent(tab)
  expect caption(tab)[0] == "Something pale waits for an easy swing."
  expect_to_raise(tab, [(:moon, 2900ms)])
  expect has_moon(tab) and has_crescent(tab)

  tab.resize(568, 320)
  expect_to_raise(tab, [(:conch, 1200ms), (:elephant, 4800ms), (:tree, 2300ms), (:nectar, 6s)])
}

// A line through the five treasures and Shiva's crescent, and one through the morning below them.
fn sky(tab: BrowserTab) -> List<TestColor> {
  tab.set_reduced_motion(true)
  wait(400ms)
  [-470.0, -425.0].flat_map(y => List.filled_by(45, i => color_at(tab, 40.0 * F64(i - 22), y)))
}

test "the moon is put off three times, and the sky ends as it always does" {
  set_time_limit(10m)
  usual = open_small(kept: kept_after(21))
  usual_sky = sky(usual)
  usual.close()

  tab = open_small(kept: kept_after(3))
  for instead in [(Treasure.cow, 4s), (Treasure.conch, 1200ms), (Treasure.elephant, 4800ms)] {
    expect caption(tab)[0].starts_with("Something pale")
    put_off(tab, :moon)
    expect_to_raise(tab, [instead])
  }

  expect_to_raise(tab, [(:moon, 2900ms), (:tree, 2300ms), (:nectar, 6s)])
  wait(10s)
  expect sky(tab) == usual_sky
}

test "putting off the one that took a treasure's place brings back the usual order" {
  set_time_limit(10m)
  tab = open_page(width: 568, height: 320, kept: kept_after(3, telling: :third))
  put_off(tab, :elephant)
  expect caption(tab)[0] == "Something pale waits for unhurried strokes."
  put_off(tab, :moon)
  expect caption(tab)[0] == "Something vast lies far out. Go long and very slow."
  expect tab.stored(:local, "story") == json.encode(kept_after(3, telling: :third))
  expect_to_raise(tab, [
    (:elephant, 6s),
    (:moon, 4s),
    (:tree, 1800ms),
    (:cow, 3s),
    (:conch, 1200ms),
    (:nectar, 4400ms),
  ])
}

test "nothing can be put off once its holes have met, though the lamp is lit, nor in a rising" {
  set_time_limit(3m)
  tab = open_small(kept: kept_after(7))
  make_wrong_strokes(tab, :cow, 8)
  expect is_lamp_drawn(tab) and not tab.is_visible(another)
  expect raise_by_key(tab, 4s) == "Kamadhenu, the cow of plenty"
  while caption(tab)[0].contains("cow") {
    expect not tab.is_visible(another)
    stroke(tab, 220.0, 400ms)
  }
}

test "the poison, the nectar and the treasure just before the nectar can't be put off" {
  set_time_limit(3m)
  tab = open_small(kept: kept_after(each(0, 15, 18)))
  for _ in 0..8 { stroke(tab, 30.0, 400ms) }
  expect is_lamp_drawn(tab) and not tab.is_visible(another)
}

test "strokes of 17 pixels bring advice and Try another first, and strokes of 12 don't" {
  set_time_limit(3m)
  tab = open_page(kept: kept_after(6))
  for _ in 0..8 { even_stroke(tab, 12.0, 1200ms) }
  expect caption(tab)[1] == "Go from flag to flag, and watch the holes."
  expect not tab.is_visible(another)

  reload(tab)
  for _ in 0..8 { even_stroke(tab, 17.0, 1200ms) }
  expect caption(tab)[1] == "Longer strokes. Go all the way from flag to flag."
  expect tab.is_visible(another) and beads(tab) == [100, 100, 0, 0, 0, 0, 0]
}

test "a return finds the changed order, and the next telling has its usual one" {
  set_time_limit(10m)
  tab = open_page(kept: kept_after(9, telling: :second))
  put_off(tab, :elephant)
  reload(tab)
  expect caption(tab)[0] == "Something pale waits for a brisk swing."
  expect beads(tab) == [100, 100, 100, 0, 0, 0, 0]
  for _ in 0..6 { stroke(tab, 190.0, 2200ms) }
  expect caption(tab)[0] == "Chandra, the moon"
  wait(7s)
  reload(tab)
  expect has_moon(tab) and not has_elephant(tab)
  expect caption(tab)[0] == "Something vast lies further out. Go long and unhurried."
  expect_to_raise(tab, [(:elephant, 3600ms)])
  expect has_elephant(tab)

  tab.resize(568, 320)
  expect_to_raise(tab, [(:cow, 5200ms), (:nectar, 7600ms)])
  tab.click("Tell it again")
  wind_by_key(tab)
  expect_to_raise(tab, [
    (:poison, 1800ms),
    (:elephant, 6s),
    (:moon, 4s),
    (:tree, 1800ms),
    (:cow, 3s),
    (:conch, 1200ms),
  ])
}

test "beginning again starts in the usual order" {
  set_time_limit(3m)
  tab = open_small(kept: kept_after(3))
  put_off(tab, :moon)
  tab.click("Begin again")
  tab.click("Return it to the sea")
  wind_by_key(tab)
  expect_to_raise(tab, [(:poison, 1800ms), (:moon, 2900ms)])
}

test "a story that's kept without an order opens where it was left" {
  set_time_limit(3m)
  tab = open_page()
  tab.store(
    :local,
    "story",
    `{"telling":"first","twist":"clockwise","meetings":7,"is_rising":false}`,
  )
  reload(tab)
  expect has_moon(tab) and caption(tab)[0] == seek_cow and beads(tab) == [100, 100, 33, 0, 0, 0, 0]
}

test "a press in a tab that's behind leaves the further story kept" {
  set_time_limit(3m)
  (behind, ahead) = (open_small(kept: kept_after(3)), open_small(kept: kept_after(9)))
  ahead.hide()
  put_off(behind, :moon)
  expect caption(behind)[0] == seek_cow
  behind.hide()
  tab = open_small()
  expect beads(tab) == [100, 100, 100, 0, 0, 0, 0]
    and caption(tab)[0].starts_with("Something small")
  expect tab.stored(:local, "story") == json.encode(kept_after(9))
}

test "of two level tabs the later press is kept, and no press brings back a wiped story" {
  set_time_limit(5m)
  (first, second) = (open_small(kept: kept_after(3)), open_small())
  for _ in 0..8 {
    for tab in [first, second] { tab.key_down("left") }
    wait(600ms)
    for tab in [first, second] { tab.key_up("left") }
    wait(600ms)
  }

  changed = json.encode(Progress { ..kept_after(3), swaps: [true, false, false, false] })
  for tab in [first, second] { tab.click(another) }
  expect first.stored(:local, "story") == changed
  second.hide()
  put_off(first, :cow)
  expect first.stored(:local, "story") == json.encode(kept_after(3))

  first.click("Begin again")
  first.click("Return it to the sea")
  first.hide()
  second.show()
  put_off(second, :cow)
  expect second.stored(:local, "story") is none
}

fn expect_button_keeps_clear(tab: BrowserTab, width: Int, height: Int) {
  (canvas, button) = (tab.bounding_box(css("canvas")), tab.bounding_box(another))
  reach = reach_of(layout.fit(canvas.width, canvas.height).track)

  // Every figure stands on the banks or above them, but for the tortoise, who's over the place
  // where the holes meet.
  parts = [
    in_window(tab, point(-950.0, -1300.0), point(950.0, 10.0)),
    in_window(tab, point(-230.0, 10.0), point(230.0, 510.0)),
    in_window(tab, reach.top_left, reach.end_of_lamp),
  ] + ["footer", ".unkept"].map(part => tab.bounding_box(css(part)))
  expect not parts.any(part => part.overlaps(button))

  // A thumb on the track, its marker or a flag is 24 of the screen's pixels from the button.
  flags = in_window(tab, reach.top_left, reach.end_of_flags)
  expect not flags.overlaps(BoundingBox {
    x: button.x - 24.0,
    y: button.y - 24.0,
    width: button.width + 48.0,
    height: button.height + 48.0,
  })

  expect button.x >= 0.0 and button.x + button.width <= F64(width)
  expect button.y >= 0.0 and button.y + button.height <= F64(height)
}

test "Try another first covers nothing, leaves the picture its size, and works by keyboard" {
  set_time_limit(3m)
  (width, height) = each((1280, 800), (568, 320), (390, 800), (320, 568), (375, 553))
  tab = open_page(
    width: width,
    height: height,
    kept: kept_after(12),
    has_touch_screen: width < 1280,
  )
  picture = tab.bounding_box(css("canvas"))
  make_wrong_strokes(tab, :elephant, 8)
  expect tab.bounding_box(css("canvas")) == picture
  expect_button_keeps_clear(tab, width, height)

  tab.press("tab")
  expect tab.is_focused(another)
  tab.press("enter")
  expect caption(tab)[0] == "Something is rooted deep. Pull long and briskly."

  // The marker goes to the far flag.
  tab.key_down("left")
  wait(1200ms)
  (near, size) = find_track(tab)
  expect tab.color_at(css("canvas"), near.x - 250.0 * size, near.y) == marker_color
}

// Short phones, and windows on both sides of each shape at which the track or the button moves.
const awkward_windows = [
  (375, 553), (360, 568), (414, 620), (336, 576), (337, 576), (467, 568), (468, 568), (471, 572),
  (472, 572), (473, 572), (775, 740), (776, 740), (777, 740), (1156, 1086), (1157, 1086),
]

test "Try another first keeps clear in a window of any shape, even if the story can't be kept" {
  set_time_limit(5m)
  tab = open_page(
    width: 568,
    height: 320,
    kept: kept_after(12),
    has_touch_screen: each(true, false),
  )
  tab.set_storage_full(true)
  put_off(tab, :elephant)
  make_wrong_strokes(tab, :tree, 8)
  expect tab.is_visible("The story can't be kept in this browser.")
  var windows: List<(Int, Int)> = awkward_windows
  for width in [320, 332, 360, 420, 470, 500, 568, 640, 759, 768, 900, 1050, 1920] {
    for height in [320, 440, 519, 520, 568, 600, 660, 740, 860, 1024, 1400] {
      if max(width, height) >= 568 { windows.push((width, height)) }
    }
  }

  for (width, height) in windows {
    tab.resize(width, height)
    wait(200ms)
    expect_button_keeps_clear(tab, width, height)
  }
}

test "Try another first follows the track as the window is resized" {
  set_time_limit(3m)
  tab = open_page(kept: kept_after(12))
  make_wrong_strokes(tab, :elephant, 8)
  for (width, height, bottom) in [
    (375, 553, 216.0), (1280, 800, 692.0), (390, 800, 612.0), (568, 320, 228.0), (800, 740, 436.0),
    (375, 553, 216.0),
  ] {
    tab.resize(width, height)
    wait(400ms)
    button = tab.bounding_box(another)
    expect (button.y + button.height - bottom).abs() <= 1.0
  }
}
