// How the pointer and the key take hold of him and let go, and how frames keep the story's pace.
import test_tabs { BrowserTab, css, wait }
import ./gestures {
  caption, circle, color_at, find_track, is_drawn_out, marker_color, open_page, open_small,
  point_to, wind_by_key,
}

with test_tabs

test "a mouse that overshoots on the left still pulls, and one that leaves elsewhere lets go" {
  set_time_limit(3m)
  tab = open_page()
  wind_by_key(tab)
  point_to(tab, -600.0, -200.0)
  tab.point_at(css("main"), 2.0, 200.0)
  expect is_drawn_out(tab)
  point_to(tab, -820.0, -200.0)
  tab.hover(css("h1"))
  expect not is_drawn_out(tab)
}

test "a second finger is ignored, and the gods haul him back when the touch ends" {
  set_time_limit(3m)
  tab = open_page()
  wind_by_key(tab)
  tab.finger_down(css("canvas"), 40.0, 200.0)
  tab.finger_down(css("canvas"), 900.0, 200.0, finger: 2)
  tab.finger_up(finger: 2)
  expect is_drawn_out(tab)
  tab.cancel_touch()
  expect not is_drawn_out(tab)
  tab.finger_down(css("canvas"), 40.0, 200.0)
  expect is_drawn_out(tab)
  tab.finger_up()
  expect not is_drawn_out(tab)
}

// Hiding a tab takes the focus from its window.
fn leave_and_return(tab: BrowserTab, time: Duration) {
  tab.hide()
  wait(time)
  tab.show()
}

test "a pointer lets go when the window loses focus, and takes hold again when it moves" {
  set_time_limit(3m)
  tab = open_page()
  wind_by_key(tab)
  for x in [-820.0, -830.0] {
    point_to(tab, x, -200.0)
    expect is_drawn_out(tab)
    leave_and_return(tab, 1s)
    expect not is_drawn_out(tab)
  }
}

// Whether the marker between the flags comes to rest this far out.
fn is_drawn_by(tab: BrowserTab, pixels: F64) -> Bool {
  wait(1200ms)
  color_at(tab, -560.0 - pixels, 126.0) == marker_color
}

test "a held key lets go when the window loses focus, though its release is never heard" {
  set_time_limit(3m)
  tab = open_page()
  wind_by_key(tab)
  tab.key_down("left")
  expect is_drawn_by(tab, 170.0)
  leave_and_return(tab, 1s)
  expect is_drawn_by(tab, 0.0)
  tab.key_up("left")
  tab.key_down("left")
  expect is_drawn_by(tab, 170.0)
}

test "a held key keeps him at the flag as the mouse moves and leaves, and then hands him over" {
  set_time_limit(3m)
  tab = open_page()
  wind_by_key(tab)
  tab.key_down("left")
  expect is_drawn_by(tab, 170.0)
  point_to(tab, 0.0, -200.0)
  expect is_drawn_by(tab, 170.0)
  tab.hover(css("h1"))
  expect is_drawn_by(tab, 170.0)
  tab.key_up("left")
  expect is_drawn_by(tab, 0.0)
  point_to(tab, -645.0, 126.0)
  expect is_drawn_by(tab, 85.0)
}

test "a held key goes on winding him as the mouse moves and leaves" {
  set_time_limit(3m)
  tab = open_small()
  tab.key_down("left")
  wait(1s)
  point_to(tab, 0.0, -200.0)
  wait(1s)
  tab.hover(css("h1"))
  wait(3s)
  expect caption(tab)[0] == "His coils close on Mount Mandara."
}

test "the key holds on as the focus moves within the page, and can be let go in a dialog" {
  set_time_limit(3m)
  tab = open_page()
  wind_by_key(tab)
  tab.focus("Sound")
  tab.key_down("left")
  tab.click("The story")
  expect is_drawn_by(tab, 170.0)
  tab.key_up("left")
  expect is_drawn_by(tab, 0.0)
}

test "the story waits for a tab that's hidden" {
  set_time_limit(3m)
  tab = open_page()
  circle(tab, 0, 18)
  leave_and_return(tab, 1m)
  wait(1s)
  expect caption(tab)[0] == "His coils close on Mount Mandara."
  wait(2s)
  expect caption(tab)[0] == "Something dark lies near. Brisk strokes will stir it."
}

test "the story keeps its pace on a screen that's quicker or slower than its ticks" {
  set_time_limit(5m)
  tab = open_small()
  wind_by_key(tab)
  tab.set_frame_rate(each(50, 144))
  wait(200ms)

  // The key covers the poison's 170 pixels in a third of its 1.8 seconds.
  tab.key_down("left")
  wait(480ms)
  (near, size) = find_track(tab)
  expect tab.color_at(css("canvas"), near.x - 136.0 * size, near.y) == marker_color
}

test "with Alt or Command, the key is left to the browser" {
  set_time_limit(3m)
  tab = open_page()
  wind_by_key(tab)
  for (modifier, pixels) in [("alt", 0.0), ("meta", 0.0), ("shift", 170.0)] {
    tab.key_down(modifier)
    tab.key_down("left")
    expect is_drawn_by(tab, pixels)
    tab.key_up("left")
    tab.key_up(modifier)
  }
}
