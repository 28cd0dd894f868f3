// What keeps still when reduced motion is asked for, and what still moves.
import test_tabs { BrowserTab, TestColor, becomes_true, wait }
import ./gestures {
  caption, color_at, is_drawn_out, key_times, open_page, open_small, point_to, raise_by_key,
  wind_by_key,
}
import ./rules/plane { Point, point }

with test_tabs

// Lines of twelve points that cross a far wave, a lily, the tortoise's flipper and the arrows.
const ornaments = [
  (point(-140.0, -44.0), point(0.0, 3.0)),
  (point(750.0, 300.0), point(7.0, 0.0)),
  (point(130.0, 55.0), point(0.0, 5.0)),
  (point(-33.0, -455.0), point(6.0, 0.0)),
]

fn colors_along(tab: BrowserTab, lines: [(Point, Point)]) -> List<List<TestColor>> {
  wait(1400ms)
  lines.map(((start, step)) => {
    List.filled_by(12, i => color_at(tab, start.x + step.x * F64(i), start.y + step.y * F64(i)))
  })
}

fn which_ornaments_move(tab: BrowserTab) -> List<Bool> {
  (before, after) = (colors_along(tab, ornaments), colors_along(tab, ornaments))
  List.filled_by(ornaments.size, i => before[i] != after[i])
}

test "the ornaments keep still for just as long as reduced motion is asked for" {
  set_time_limit(3m)
  tab = open_page()
  for is_reduced in [false, true, false] {
    tab.set_reduced_motion(is_reduced)
    expect which_ornaments_move(tab) == List.filled(4, not is_reduced)
  }
}

test "with reduced motion he's still led and drawn, and the poison still rises" {
  set_time_limit(3m)
  tab = open_page()
  tab.set_reduced_motion(true)
  wind_by_key(tab)
  point_to(tab, -820.0, -200.0)
  expect is_drawn_out(tab)
  expect raise_by_key(tab, 2s) == "Halahala, the poison"
  expect not is_drawn_out(tab)
}

// Whether a treasure moves while it's held up to be seen, which begins 2.6 seconds into its rising.
fn moves_while_held_up(tab: BrowserTab) -> Bool {
  before = List.filled_by(25, i => color_at(tab, 110.0 - 3.0 * F64(i), 313.0))
  wait(600ms)
  before != List.filled_by(25, i => color_at(tab, 110.0 - 3.0 * F64(i), 313.0))
}

// Keeps a rhythm, and stops in the very frame in which the headline changes.
fn churn_until_rising(tab: BrowserTab, time: Duration) {
  clue = caption(tab)[0]
  for half in 0..24 {
    if half % 2 == 0 { tab.key_down("left") }
    has_risen = becomes_true(time / 2, () => caption(tab)[0] != clue)
    if half % 2 == 0 { tab.key_up("left") }
    if has_risen { return }
  }

  panic("nothing rose")
}

test "the poison flickers, unless reduced motion is asked for" {
  set_time_limit(3m)
  is_reduced = each(false, true)
  tab = open_small()
  tab.set_reduced_motion(is_reduced)
  wind_by_key(tab)
  churn_until_rising(tab, 2s)
  wait(2600ms)
  expect moves_while_held_up(tab) == not is_reduced
}

// Lines that cross a star, a petal, the cow's back, the nectar's pot and its rays.
const morning_ornaments = [
  (point(-401.0, -502.0), point(1.4, 0.0)),
  (point(-868.0, -138.0), point(4.0, 0.0)),
  (point(-507.0, -488.0), point(0.0, 2.0)),
  (point(0.0, 305.0), point(0.0, 3.0)),
  (point(180.0, 240.0), point(0.0, 6.0)),
]

test "with reduced motion, no treasure sways as it's shown, and the morning is still" {
  set_time_limit(10m)
  tab = open_small()
  tab.set_reduced_motion(true)
  wind_by_key(tab)
  for time in key_times {
    churn_until_rising(tab, time)
    title = caption(tab)[0]
    wait(2600ms)
    expect not moves_while_held_up(tab)
    while caption(tab)[0] == title { wait(2s) }
  }

  // The sea shows between the rays, so it has to come to rest.
  wait(15s)
  tab.resize(1280, 800)
  still = colors_along(tab, morning_ornaments)
  expect colors_along(tab, morning_ornaments) == still
  tab.set_reduced_motion(false)
  (moved, moved_again) =
    (colors_along(tab, morning_ornaments), colors_along(tab, morning_ornaments))
  for i, colors in still { expect moved[i] != colors or moved_again[i] != colors }
}
