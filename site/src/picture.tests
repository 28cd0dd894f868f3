// What's drawn on the canvas: the scenery, Vasuki, the mountain, the holes, Shiva and the sky.
import test_tabs { BrowserTab, TestColor, css, wait }
import ./gestures {
  color_at, find_track, flag_color, is_drawn_out, is_serpent_at, marker_color, open_page, point_to,
  stroke, wind, wind_by_key,
}
import ./layout
import ./rules/plane { point }
import ./rules/playing { kept_after }

with test_tabs

test "the page opens on a white sea under a night sky" {
  tab = open_page()
  expect color_at(tab, 500.0, 100.0).r > 200 and color_at(tab, -880.0, -120.0).r < 60
}

fn expect_shore_at_both_edges(tab: BrowserTab) {
  box = tab.bounding_box(css("canvas"))
  fitted = layout.fit(box.width, box.height)
  for x in [0.0, box.width - 1.0] {
    colors = [-150.0, -12.0, -8.0, -4.0, 22.0, 200.0].map(
      y => tab.color_at(css("canvas"), x, fitted.origin.y + y * fitted.scale)
    )
    (sky, wave, bank, water) = (colors[0], colors[1..4], colors[4], colors[5])
    expect bank.r > bank.g + 30 and bank.g > bank.b
    expect wave.any(color => color.r > 140 and color.b > 140)
    expect sky.b > sky.r + 30 and water.b > water.r + 30
  }
}

test "the banks and the white waves reach both edges of a wide picture" {
  set_time_limit(3m)
  (width, height) = each((844, 300), (2560, 600))
  expect_shore_at_both_edges(open_page(width: width, height: height))
}

test "the sky, the waves, the banks and the water fill a window of any shape" {
  set_time_limit(5m)
  tab = open_page()
  for width in [320, 568, 701, 933, 1280, 1777, 3440, 5120, 9000] {
    for height in [300, 390, 720] {
      tab.resize(width, height)
      wait(200ms)
      expect_shore_at_both_edges(tab)
    }
  }
}

test "once he's wound, what's drawn out on the left is gone from the right" {
  set_time_limit(3m)
  tab = open_page()
  wind(tab)
  expect is_serpent_at(tab, 600.0, -93.0) and not is_serpent_at(tab, -700.0, -93.0)
  point_to(tab, -820.0, -200.0)
  wait(1s)
  expect is_serpent_at(tab, -700.0, -93.0) and not is_serpent_at(tab, 600.0, -93.0)
}

test "Vasuki's heads are still in the picture at the far flag of the longest stroke" {
  set_time_limit(3m)
  tab = open_page(width: 1024, height: 768)
  wind_by_key(tab)
  point_to(tab, -810.0, 126.0)
  expect is_drawn_out(tab)

  // There's only night sky down this part of the left edge.
  for y in 190..300 by 3 {
    color = tab.color_at(css("canvas"), 0.0, F64(y))
    expect color.r < 60 and color.g < 60
  }
}

// Whether there's night sky between his crown and whatever is above it.
fn has_sky_over_crown(tab: BrowserTab, pixels: F64) -> Bool {
  box = tab.bounding_box(css("canvas"))
  fitted = layout.fit(box.width, box.height)
  (near, size) = find_track(tab)
  tab.point_at(css("canvas"), near.x - pixels * size, 1.0)
  wait(1200ms)

  // He's rearing as high as he can.
  tip = fitted.origin + point(-523.0 - pixels, -337.0) * fitted.scale
  [2.0, 4.0, 6.0].any(above => {
    color = tab.color_at(css("canvas"), tip.x, tip.y - above * fitted.scale)
    color.g < 100
  }) and tab.color_at(css("canvas"), tip.x, tip.y + 24.0 * fitted.scale).g > 140
}

test "Vasuki's crown passes under the cow's cloud and the moon's" {
  set_time_limit(3m)
  (width, height) = each((1280, 800), (568, 320), (390, 800))
  tab = open_page(width: width, height: height, kept: kept_after(18))
  for pixels in [0.0, 30.0, 190.0, 240.0] { expect has_sky_over_crown(tab, pixels) }
}

test "the flags are a stroke apart, and the marker between them is under the pointer" {
  set_time_limit(3m)
  tab = open_page()
  wind(tab)
  point_to(tab, -650.0, -200.0)
  wait(1s)
  expect color_at(tab, -550.0, 92.0) == flag_color and color_at(tab, -740.0, 92.0) == flag_color
  expect color_at(tab, -650.0, 126.0) == marker_color
}

fn crag_colors(tab: BrowserTab) -> List<TestColor> {
  wait(1200ms)
  [-90.0, -30.0, 30.0, 90.0].map(x => color_at(tab, x, -250.0))
}

test "the mountain turns as he's drawn, stops while he's held, and turns back as he's let go" {
  set_time_limit(3m)
  tab = open_page()
  at_first = crag_colors(tab)
  wind_by_key(tab)
  expect crag_colors(tab) == at_first
  point_to(tab, -660.0, -200.0)
  turned = crag_colors(tab)
  expect turned != at_first and crag_colors(tab) == turned
  point_to(tab, 0.0, -200.0)
  expect crag_colors(tab) == at_first
}

test "the mountain's near face goes left if he's wound clockwise, and otherwise right" {
  set_time_limit(3m)
  is_clockwise = each(true, false)
  tab = open_page()
  if is_clockwise { wind(tab) } else { wind_by_key(tab) }
  wait(1s)
  (left, right) = (color_at(tab, -51.0, -278.0), color_at(tab, 51.0, -278.0))
  expect left != right

  // The top tier has 21 crags, so this draw brings one of those two to the front.
  point_to(tab, -586.3, -200.0)
  wait(1s)
  expect color_at(tab, 0.0, -278.0) == (if is_clockwise { right } else { left })
}

// A separate model of the sea has the poison cut with the second ring 0.64 radians on, and the
// fourth 0.16 back. So at rest, the second's hole is far to the right, and the fourth's a little
// left.
test "at rest and in a stroke, each hole lies where its own ring has carried it" {
  set_time_limit(3m)
  tab = open_page()
  wind(tab)
  wait(1s)
  second_ring = [(0.0, 167.0), (172.0, 134.0)]
  fourth_ring = [(-196.0, 223.0), (-148.0, 235.0), (0.0, 250.0), (73.0, 247.0)]
  expect second_ring.map(((x, y)) => color_at(tab, x, y).r < 60) == [false, true]
  expect fourth_ring.map(((x, y)) => color_at(tab, x, y).r < 60) == [false, true, true, false]

  // A sudden draw of 100 carries the second ring about 0.63 radians, which brings its hole to the
  // front.
  point_to(tab, -660.0, -200.0)
  wait(400ms)
  expect second_ring.map(((x, y)) => color_at(tab, x, y).r < 60) == [true, false]
}

// How many of some points across the inner rings have this color.
fn count_in_sea(tab: BrowserTab, color: TestColor) -> Int {
  List.filled_by(15, i => color_at(tab, 20.0 * F64(i - 7), 290.0)).count(found => found == color)
}

test "the poison lifts out of dark holes in its own color, and turns Shiva's throat blue" {
  set_time_limit(12m)
  (indigo, mauve) =
    (TestColor { r: 27, g: 37, b: 89, a: 255 }, TestColor { r: 154, g: 98, b: 163, a: 255 })
  tab = open_page()
  wind(tab)
  wait(1s)
  expect count_in_sea(tab, indigo) > 3 and count_in_sea(tab, mauve) == 0
  expect color_at(tab, 752.0, -403.0).r > 200
  for _ in 0..6 { stroke(tab, 170.0, 1800ms) }
  expect count_in_sea(tab, mauve) > 1
  wait(11s)
  expect color_at(tab, 752.0, -403.0) == TestColor { r: 47, g: 86, b: 181, a: 255 }
}

test "Shiva comes forward to drink, and is back in his seat within 11 seconds" {
  set_time_limit(3m)
  (gold, blue) =
    (TestColor { r: 242, g: 190, b: 69, a: 255 }, TestColor { r: 47, g: 86, b: 181, a: 255 })
  tab = open_page(kept: kept_after(3, is_rising: true))
  expect color_at(tab, 752.0, -403.0).r > 200
  wait(4800ms)

  // His seat is empty, and the poison is in his bowl. His trident reaches over 300 pixels above
  // where he sits, and at his usual size it reaches 198.
  expect color_at(tab, 752.0, -403.0).r < 100 and color_at(tab, 248.0, 266.0).g < 110
  expect color_at(tab, 499.0, 108.0) == gold and color_at(tab, 370.0, 410.0).r > 200
  expect color_at(tab, 370.0, 252.0).r > 200
  wait(3200ms)
  expect color_at(tab, 370.0, 252.0) == blue
  wait(2800ms)
  expect color_at(tab, 752.0, -403.0) == blue and color_at(tab, 499.0, 108.0) != gold
}

// How many of the canvas's pixels are white, down a line through the elephant's hind leg.
fn white_in_sky(tab: BrowserTab) -> Int {
  List.filled_by(60, y => tab.color_at(css("canvas"), 281.0, F64(y + 10))).count(it => it.g > 200)
}

test "on an upright phone, a treasure flies up to the empty sky and rests there, much larger" {
  set_time_limit(3m)
  tab = open_page(width: 390, height: 800, kept: kept_after(15, is_rising: true))
  expect white_in_sky(tab) < 5
  for time in [6200ms, 2s] {
    wait(time)

    // From his back to his foot, he's taller than all of him would be at his usual size.
    expect white_in_sky(tab) > 30
  }
}
