// The three tellings, as the page plays them.
import test_tabs { BrowserTab, TestColor, css, wait }
import ./gestures {
  again, another, caption, circle, color_at, expect_to_raise, flag_color, in_window, is_serpent_at,
  key_stroke, open_page, reload, wind_by_key,
}
import ./rules/plane { point }
import ./rules/playing { kept_after }
import ./rules/progress { start_of }
import ./rules/telling { Telling }

with test_tabs

const lead_him = "Lead Vasuki twice around the mountain."

fn telling_shown(tab: BrowserTab) -> Text { tab.texts(css(".telling")).join("") }

fn open_and_wind(telling: Telling) -> BrowserTab {
  tab = open_page(width: 568, height: 320, kept: start_of(telling))
  wind_by_key(tab)
  tab
}

test "the key plays the first telling, and the second can then be begun" {
  set_time_limit(10m)
  tab = open_and_wind(:first)
  expect_to_raise(tab, [
    (:poison, 1800ms), (:moon, 2900ms), (:cow, 4s), (:conch, 1200ms), (:elephant, 4800ms),
    (:tree, 2300ms), (:nectar, 6s),
  ])
  expect telling_shown(tab) == "First telling"
  tab.click(again)
  expect telling_shown(tab) == "Second telling" and caption(tab)[0] == lead_him
}

test "the key plays the second telling, and the third can then be begun" {
  set_time_limit(10m)
  tab = open_and_wind(:second)
  expect_to_raise(tab, [
    (:poison, 1800ms), (:tree, 3200ms), (:conch, 1200ms), (:elephant, 3600ms), (:moon, 2200ms),
    (:cow, 5200ms), (:nectar, 7600ms),
  ])
  tab.click(again)
  expect telling_shown(tab) == "Third telling" and caption(tab)[0] == lead_him
}

test "the key plays the third telling, and then all are told, even after a reload" {
  set_time_limit(10m)
  tab = open_and_wind(:third)
  expect_to_raise(tab, [
    (:poison, 1800ms), (:elephant, 6s), (:moon, 4s), (:tree, 1800ms), (:cow, 3s),
    (:conch, 1200ms), (:nectar, 4400ms),
  ])
  for _ in 0..2 {
    expect caption(tab)[0] == "The nectar is won, and all three tellings are told."
    expect telling_shown(tab) == "Third telling" and not tab.is_visible(again)
    reload(tab)
  }
}

// The sky's edge, Shiva's throat and crescent, the five treasures in the sky, and the nectar.
const changed_by_a_telling = [
  (-880.0, -120.0), (752.0, -403.0), (723.0, -475.0), (-716.0, -432.0), (-507.0, -464.0),
  (-315.0, -425.0), (276.0, -386.0), (500.0, -450.0), (0.0, 296.0),
]

fn telltale_colors(tab: BrowserTab) -> List<TestColor> {
  tab.set_reduced_motion(true)
  wait(400ms)
  changed_by_a_telling.map(((x, y)) => color_at(tab, x, y))
}

test "the keyboard tells it again, with night, an empty sky and Shiva as he first was" {
  set_time_limit(3m)
  fresh = open_page()
  at_first = telltale_colors(fresh)
  fresh.close()

  tab = open_page(kept: kept_after(21))
  for i, color in telltale_colors(tab) { expect color != at_first[i] }
  tab.press("tab")
  expect tab.is_focused(again)
  tab.press("enter")
  expect telltale_colors(tab) == at_first and tab.name_of(css(".tally")) == "0 of 7 raised"
  expect telling_shown(tab) == "Second telling" and not tab.is_visible(again)

  // The button has gone, and the key is still heard.
  tab.resize(568, 320)
  wind_by_key(tab)
  expect caption(tab)[0] == "Something dark lies near. Brisk strokes will stir it."
}

test "a later telling that's left before the churning opens at its own start" {
  set_time_limit(3m)
  tab = open_page(kept: kept_after(21))
  tab.click(again)
  circle(tab, 0, 11)
  expect caption(tab)[0] == "Once more around."
  reload(tab)
  expect telling_shown(tab) == "Second telling" and caption(tab)[0] == lead_him
}

test "the telling's name and its button cover nothing, and the picture keeps its size" {
  set_time_limit(3m)
  (width, height) = each((1280, 800), (568, 320), (390, 800), (320, 568))
  kept = kept_after(21, telling: :second, is_rising: true)
  tab = open_page(width: width, height: height, kept: kept, has_touch_screen: width < 1280)
  picture = tab.bounding_box(css("canvas"))
  expect not tab.is_visible(again)
  wait(8s)
  expect tab.bounding_box(css("canvas")) == picture

  // Every figure stands on the banks or above them, but for the tortoise, who's over the nectar.
  parts = [
    in_window(tab, point(-950.0, -1300.0), point(950.0, 10.0)),
    in_window(tab, point(-230.0, 11.0), point(230.0, 510.0)),
  ] + [".inscription", ".tally", ".controls"].map(part => tab.bounding_box(css(part)))
  (name, button) = (tab.bounding_box(css(".telling")), tab.bounding_box(again))
  expect not name.overlaps(picture) and not name.overlaps(button)
  for box in [name, button] { expect not parts.any(part => part.overlaps(box)) }
  for box in [name, button] + parts[2..] {
    expect box.x >= 0.0 and box.x + box.width <= F64(width) and box.y + box.height <= F64(height)
  }
}

test "on a small sideways phone, there's a gap between the telling's name and the beads" {
  set_time_limit(3m)
  tab = open_page(width: 568, height: 320, has_touch_screen: each(true, false))
  (name, bead) =
    (tab.bounding_box(css(".telling")), tab.bounding_box(css(".tally span:first-child")))
  expect bead.y - (name.y + name.height) >= 4.0
}

test "a key that's held through Tell it again winds him, and the sound stays on" {
  set_time_limit(3m)
  tab = open_page(kept: kept_after(21))
  tab.click("Sound")
  tab.key_down("left")
  tab.press_in(again, "enter")
  wait(9s)
  expect telling_shown(tab) == "Second telling"
  expect caption(tab)[0] == "Something dark lies near. Brisk strokes will stir it."
  expect tab.attribute("Sound", "aria-pressed") == "true"
}

test "after the last telling he can still be drawn, but nothing is sought" {
  set_time_limit(3m)
  tab = open_page(kept: kept_after(21, telling: :third))
  tab.key_down("left")
  wait(1200ms)
  expect is_serpent_at(tab, -620.0, -93.0)
  tab.key_up("left")
  wait(1200ms)
  expect not is_serpent_at(tab, -620.0, -93.0)

  for _ in 0..8 { key_stroke(tab, 4s) }
  expect color_at(tab, -550.0, 92.0) != flag_color and not tab.is_visible(another)
  expect caption(tab)[0] == "The nectar is won, and all three tellings are told."
}
