// Gestures that are interrupted, and a phone.
import test_tabs { BrowserTab, css, wait }
import ./gestures { is_serpent_at, open_page, point_to, wind_by_key }

with test_tabs

fn is_drawn_out(tab: BrowserTab) -> Bool {
  wait(1200ms)
  is_serpent_at(tab, -700.0, -93.0)
}

test "a mouse that overshoots on the left still pulls, and one that leaves elsewhere lets go" {
  set_time_limit(3m)
  tab = open_page()
  wind_by_key(tab)
  point_to(tab, -600.0, -200.0)
  tab.point_at(css("main"), 2.0, 200.0)
  expect is_drawn_out(tab)
  point_to(tab, -820.0, -200.0)
  tab.hover(css("h1"))
  expect not is_drawn_out(tab)
}

test "a second finger is ignored, and the gods haul him back when the touch ends" {
  set_time_limit(3m)
  tab = open_page()
  wind_by_key(tab)
  tab.finger_down(css("canvas"), 40.0, 200.0)
  tab.finger_down(css("canvas"), 900.0, 200.0, finger: 2)
  tab.finger_up(finger: 2)
  expect is_drawn_out(tab)
  tab.cancel_touch()
  expect not is_drawn_out(tab)
  tab.finger_down(css("canvas"), 40.0, 200.0)
  expect is_drawn_out(tab)
  tab.finger_up()
  expect not is_drawn_out(tab)
}

test "the page fits a phone either way up, and the picture keeps its size as the words change" {
  set_time_limit(3m)
  (width, height) = each((360, 740), (740, 360))
  tab = open_page(width: width, height: height)
  picture = tab.bounding_box(css("canvas"))
  wind_by_key(tab)
  expect tab.bounding_box(css("canvas")) == picture and picture.height > 0.65 * F64(height)
  expect not tab.overflows_horizontally(css("html"))
  words = tab.bounding_box(css(".inscription"))
  expect not words.overlaps(picture) and words.y + words.height <= F64(height)
}
