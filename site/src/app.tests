import test_tabs { BrowserTab, TestColor, css, wait }
import ./gestures {
  caption, circle, color_at, even_stroke, expect_to_raise, find_track, flag_color, is_serpent_at,
  marker_color, open_page, open_small, point_to, stroke, wind, wind_by_key,
}
import ./layout
import ./rules/plane { point }
import ./rules/playing { kept_after }

with test_tabs

test "the page opens on a white sea under a night sky" {
  tab = open_page()
  expect color_at(tab, 500.0, 100.0).r > 200 and color_at(tab, -880.0, -120.0).r < 60
}

fn expect_shore_at_both_edges(tab: BrowserTab) {
  box = tab.bounding_box(css("canvas"))
  fitted = layout.fit(box.width, box.height)
  for x in [0.0, box.width - 1.0] {
    colors = [-150.0, -12.0, -8.0, -4.0, 22.0, 200.0].map(
      y => tab.color_at(css("canvas"), x, fitted.origin.y + y * fitted.scale)
    )
    (sky, wave, bank, water) = (colors[0], colors[1..4], colors[4], colors[5])
    expect bank.r > bank.g + 30 and bank.g > bank.b
    expect wave.any(color => color.r > 140 and color.b > 140)
    expect sky.b > sky.r + 30 and water.b > water.r + 30
  }
}

test "the banks and the white waves reach both edges of a wide picture" {
  set_time_limit(3m)
  (width, height) = each((844, 300), (2560, 600))
  expect_shore_at_both_edges(open_page(width: width, height: height))
}

test "the sky, the waves, the banks and the water fill a window of any shape" {
  set_time_limit(5m)
  tab = open_page()
  for width in [320, 568, 701, 933, 1280, 1777, 3440, 5120, 9000] {
    for height in [300, 390, 720] {
      tab.resize(width, height)
      wait(200ms)
      expect_shore_at_both_edges(tab)
    }
  }
}

test "once he's wound, what's drawn out on the left is gone from the right" {
  set_time_limit(3m)
  tab = open_page()
  wind(tab)
  expect is_serpent_at(tab, 600.0, -93.0) and not is_serpent_at(tab, -700.0, -93.0)
  point_to(tab, -820.0, -200.0)
  wait(1s)
  expect is_serpent_at(tab, -700.0, -93.0) and not is_serpent_at(tab, 600.0, -93.0)
}

// How many of some points across the inner rings have this color.
fn count_in_sea(tab: BrowserTab, color: TestColor) -> Int {
  List.filled_by(15, i => color_at(tab, 20.0 * F64(i - 7), 290.0)).count(found => found == color)
}

test "the poison lifts out of dark holes in its own color, and turns Shiva's throat blue" {
  set_time_limit(12m)
  (indigo, mauve) =
    (TestColor { r: 27, g: 37, b: 89, a: 255 }, TestColor { r: 154, g: 98, b: 163, a: 255 })
  tab = open_page()
  wind(tab)
  wait(1s)
  expect count_in_sea(tab, indigo) > 3 and count_in_sea(tab, mauve) == 0
  expect color_at(tab, 752.0, -403.0).r > 200
  for _ in 0..6 { stroke(tab, 170.0, 1800ms) }
  expect count_in_sea(tab, mauve) > 1
  wait(11s)
  expect color_at(tab, 752.0, -403.0) == TestColor { r: 47, g: 86, b: 181, a: 255 }
}

test "Shiva comes forward to drink, and is back in his seat within 11 seconds" {
  set_time_limit(3m)
  (gold, blue) =
    (TestColor { r: 242, g: 190, b: 69, a: 255 }, TestColor { r: 47, g: 86, b: 181, a: 255 })
  tab = open_page(kept: kept_after(3, is_rising: true))
  expect color_at(tab, 752.0, -403.0).r > 200
  wait(4800ms)

  // His seat is empty, and the poison is in his bowl. His trident reaches over 300 pixels above
  // where he sits, and at his usual size it reaches 198.
  expect color_at(tab, 752.0, -403.0).r < 100 and color_at(tab, 248.0, 266.0).g < 110
  expect color_at(tab, 499.0, 108.0) == gold and color_at(tab, 370.0, 410.0).r > 200
  expect color_at(tab, 370.0, 252.0).r > 200
  wait(3200ms)
  expect color_at(tab, 370.0, 252.0) == blue
  wait(2800ms)
  expect color_at(tab, 752.0, -403.0) == blue and color_at(tab, 499.0, 108.0) != gold
}

test "the caption counts his turns, and then says how to churn" {
  set_time_limit(3m)
  tab = open_page()
  expect caption(tab)[0] == "Lead Vasuki twice around the mountain."
  circle(tab, 0, 11)
  expect caption(tab)[0] == "Once more around."
  circle(tab, 12, 18)
  expect caption(tab)[1] == "The asuras take hold at his neck, and the devas at his tail."
  wait(3s)
  expect caption(tab)[0] == "Something dark lies near. Brisk strokes will stir it."
  for _ in 0..2 { stroke(tab, 70.0, 1800ms) }
  expect caption(tab)[1] == "Longer strokes. Go all the way from flag to flag."
}

test "the flags are a stroke apart, and the bead between them is under the pointer" {
  set_time_limit(3m)
  tab = open_page()
  wind(tab)
  point_to(tab, -650.0, -200.0)
  wait(1s)
  expect color_at(tab, -550.0, 92.0) == flag_color and color_at(tab, -740.0, 92.0) == flag_color
  expect color_at(tab, -650.0, 126.0) == marker_color
}

test "the whole story can be played with one key, from the poison to the nectar" {
  set_time_limit(10m)
  tab = open_small()
  wind_by_key(tab)
  expect tab.name_of(css(".tally")) == "0 of 7 raised"
  expect_to_raise(tab, [
    (:poison, 2s), (:moon, 2800ms), (:cow, 4s), (:conch, 1200ms), (:elephant, 4800ms),
    (:tree, 2400ms), (:nectar, 6s),
  ])
  expect caption(tab)[0] == "The nectar is won, and morning comes."
  expect tab.name_of(css(".tally")) == "7 of 7 raised"

  // The cow's red cloth and the elephant's white leg are in the sky, and the gold pot over the sea.
  expect color_at(tab, -507.0, -464.0).r > 200 and color_at(tab, 276.0, -386.0).b > 230
  expect color_at(tab, 0.0, 296.0) == TestColor { r: 242, g: 190, b: 69, a: 255 }
}

test "a pointer that keeps an even speed raises the cow" {
  set_time_limit(5m)
  tab = open_small()
  wind_by_key(tab)
  expect_to_raise(tab, [(:poison, 2s), (:moon, 2800ms)])
  for _ in 0..5 { even_stroke(tab, 220.0, 4s) }
  expect caption(tab)[0] == "Kamadhenu, the cow of plenty"
  expect tab.name_of(css(".tally")) == "3 of 7 raised"
}

// Whether there's night sky between his crown and whatever is above it.
fn has_sky_over_crown(tab: BrowserTab, pixels: F64) -> Bool {
  box = tab.bounding_box(css("canvas"))
  fitted = layout.fit(box.width, box.height)
  (near, size) = find_track(tab)
  tab.point_at(css("canvas"), near.x - pixels * size, 1.0)
  wait(1200ms)

  // He's rearing as high as he can.
  tip = fitted.origin + point(-523.0 - pixels, -337.0) * fitted.scale
  [2.0, 4.0, 6.0].any(above => {
    color = tab.color_at(css("canvas"), tip.x, tip.y - above * fitted.scale)
    color.g < 100
  }) and tab.color_at(css("canvas"), tip.x, tip.y + 24.0 * fitted.scale).g > 140
}

test "his crown passes under the cow's cloud and the moon's" {
  set_time_limit(3m)
  (width, height) = each((1280, 800), (568, 320), (390, 800))
  tab = open_page(width: width, height: height, kept: kept_after(18))
  for pixels in [0.0, 30.0, 190.0, 240.0] { expect has_sky_over_crown(tab, pixels) }
}

fn crag_colors(tab: BrowserTab) -> List<TestColor> {
  wait(1200ms)
  [-90.0, -30.0, 30.0, 90.0].map(x => color_at(tab, x, -250.0))
}

test "the mountain turns as he's drawn, stops while he's held, and turns back as he's let go" {
  set_time_limit(3m)
  tab = open_page()
  at_first = crag_colors(tab)
  wind_by_key(tab)
  expect crag_colors(tab) == at_first
  point_to(tab, -660.0, -200.0)
  turned = crag_colors(tab)
  expect turned != at_first and crag_colors(tab) == turned
  point_to(tab, 0.0, -200.0)
  expect crag_colors(tab) == at_first
}

test "the mountain's near face goes left if he's wound clockwise, and otherwise right" {
  set_time_limit(3m)
  is_clockwise = each(true, false)
  tab = open_page()
  if is_clockwise { wind(tab) } else { wind_by_key(tab) }
  wait(1s)
  (left, right) = (color_at(tab, -51.0, -278.0), color_at(tab, 51.0, -278.0))
  expect left != right

  // The top tier has 21 crags, so this draw brings one of those two to the front.
  point_to(tab, -586.3, -200.0)
  wait(1s)
  expect color_at(tab, 0.0, -278.0) == (if is_clockwise { right } else { left })
}

// A separate model of the sea has the poison cut with the second ring 0.64 radians on, and the
// fourth 0.16 back. So at rest, the second's hole is far to the right, and the fourth's a little
// left.
test "at rest and in a stroke, each hole lies where its own ring has carried it" {
  set_time_limit(3m)
  tab = open_page()
  wind(tab)
  wait(1s)
  second_ring = [(0.0, 167.0), (172.0, 134.0)]
  fourth_ring = [(-196.0, 223.0), (-148.0, 235.0), (0.0, 250.0), (73.0, 247.0)]
  expect second_ring.map(((x, y)) => color_at(tab, x, y).r < 60) == [false, true]
  expect fourth_ring.map(((x, y)) => color_at(tab, x, y).r < 60) == [false, true, true, false]

  // A sudden draw of 100 carries the second ring about 0.63 radians, which brings its hole to the
  // front.
  point_to(tab, -660.0, -200.0)
  wait(400ms)
  expect second_ring.map(((x, y)) => color_at(tab, x, y).r < 60) == [true, false]
}
