// A lone stroke wins no meeting, as the page plays it.
import test_tabs { BrowserTab, css, wait }
import ./gestures {
  another, beads, caption, draw_by, even_stroke, key_stroke, open_page, open_small, reload, stroke,
}
import ./rules/playing { kept_after }

with test_tabs

const seek_conch = "Something small lies close in. Make short, quick strokes."

// These two take a point of the window.
fn move_mouse(tab: BrowserTab, x: F64, y: F64) { tab.point_at(css("main"), x, y) }

fn tap(tab: BrowserTab, x: F64, y: F64) {
  tab.set_frame_rate(20)
  wait(200ms)
  tab.finger_down(css("main"), x, y)
  wait(150ms)
  tab.finger_up()
  tab.set_frame_rate(5)
}

test "a reload and one move of the mouse win no meeting" {
  set_time_limit(3m)
  tab = open_page(kept: kept_after(9))
  for _ in 0..3 {
    reload(tab)
    move_mouse(tab, 224.0, 450.0)
    wait(1s)
    expect beads(tab) == [100, 100, 100, 0, 0, 0, 0]
  }
}

test "taps on a phone's sky win no meeting" {
  set_time_limit(3m)
  tab = open_page(width: 390, height: 800, kept: kept_after(9))
  for _ in 0..3 {
    tap(tab, 246.0, 200.0)
    wait(2800ms)
  }

  expect beads(tab) == [100, 100, 100, 0, 0, 0, 0]
}

test "key strokes with rests at the flags win the conch nothing, and its rhythm then raises it" {
  set_time_limit(5m)
  tab = open_small(kept: kept_after(9))
  for _ in 0..4 { key_stroke(tab, 12s) }
  expect beads(tab) == [100, 100, 100, 0, 0, 0, 0]
  reload(tab)
  for _ in 0..8 { key_stroke(tab, 3200ms) }
  expect beads(tab) == [100, 100, 100, 0, 0, 0, 0] and tab.is_visible(another)

  wait(10s)
  expect caption(tab)[1] == "More quickly."
  is_by_key = each(true, false)
  for _ in 0..7 {
    if is_by_key { key_stroke(tab, 1200ms) } else { even_stroke(tab, 120.0, 1200ms) }
  }

  expect caption(tab)[0] == "Shankha, the conch"
}

// The cow is sought, and can be put off for the conch.
fn open_with_button() -> BrowserTab {
  tab = open_page(width: 390, height: 800, kept: kept_after(6))
  for _ in 0..8 { key_stroke(tab, 1600ms) }
  tab
}

test "a second tap where Try another first was wins no meeting" {
  set_time_limit(3m)
  tab = open_with_button()
  wait(6s)
  tab.tap(another)
  wait(400ms)
  tap(tab, 246.0, 590.0)
  wait(5s)
  expect caption(tab)[0] == seek_conch and beads(tab) == [100, 100, 0, 0, 0, 0, 0]
}

test "a key that's held through a press of Try another first wins no meeting" {
  set_time_limit(3m)
  tab = open_with_button()
  tab.press("tab")
  tab.key_down("left")
  wait(50ms)
  tab.press("enter")
  wait(5s)
  expect caption(tab)[0] == seek_conch and beads(tab) == [100, 100, 0, 0, 0, 0, 0]
}

test "lone flicks win the second telling's nectar nothing, and its rhythm then raises it" {
  set_time_limit(10m)
  tab = open_page(kept: kept_after(18, telling: :second))
  for _ in 0..3 {
    move_mouse(tab, 267.0, 450.0)
    wait(20s)
    move_mouse(tab, 144.0, 450.0)
    wait(2s)
  }

  move_mouse(tab, 267.0, 450.0)
  wait(20s)
  expect beads(tab) == [100, 100, 100, 100, 100, 100, 0]

  tab.resize(568, 320)
  tab.set_frame_rate(10)
  for _ in 0..3 {
    tab.key_down("left")
    wait(2300ms)
    tab.key_up("left")
    wait(20s)
  }

  expect beads(tab) == [100, 100, 100, 100, 100, 100, 0]
  for _ in 0..6 { stroke(tab, 250.0, 7600ms) }
  expect beads(tab) == List.filled(7, 100)
}

test "a flick wins a meeting only soon after a stroke that's more than a tremble" {
  set_time_limit(3m)
  (pixels, pause, bead) = each((25.0, 600ms, 33), (17.0, 600ms, 0), (25.0, 2s, 0))
  tab = open_page(kept: kept_after(9))
  even_stroke(tab, pixels, 400ms)
  wait(pause)
  draw_by(tab, 66.0)
  wait(3s)
  expect beads(tab) == [100, 100, 100, bead, 0, 0, 0]
}
