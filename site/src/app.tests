// The story from its first caption to its last, as the page plays it.
import test_tabs { TestColor, css, wait }
import ./gestures {
  beads, caption, circle, color_at, even_stroke, expect_to_raise, key_stroke, open_page, open_small,
  stroke, wind_by_key,
}
import ./rules/playing { kept_after }
import ./rules/progress { start_of }

with test_tabs

test "the caption counts his turns, and then says how to churn" {
  set_time_limit(3m)
  tab = open_page()
  expect caption(tab)[0] == "Lead Vasuki twice around the mountain."
  circle(tab, 0, 11)
  expect caption(tab)[0] == "Once more around."
  circle(tab, 12, 18)
  expect caption(tab)[1] == "The asuras take hold at his neck, and the devas at his tail."
  wait(3s)
  expect caption(tab)[0] == "Something dark lies near. Brisk strokes will stir it."
  for _ in 0..2 { stroke(tab, 70.0, 1800ms) }
  expect caption(tab)[1] == "Longer strokes. Go all the way from flag to flag."
}

test "the whole story can be played with one key, from the poison to the nectar" {
  set_time_limit(10m)
  tab = open_small()
  wind_by_key(tab)
  expect tab.name_of(css(".tally")) == "0 of 7 raised"
  expect_to_raise(tab, [
    (:poison, 2s), (:moon, 2800ms), (:cow, 4s), (:conch, 1200ms), (:elephant, 4800ms),
    (:tree, 2400ms), (:nectar, 6s),
  ])
  expect caption(tab)[0] == "The nectar is won, and morning comes."
  expect tab.name_of(css(".tally")) == "7 of 7 raised"

  // The cow's red cloth and the elephant's white leg are in the sky, and the gold pot over the sea.
  expect color_at(tab, -507.0, -464.0).r > 200 and color_at(tab, 276.0, -386.0).b > 230
  expect color_at(tab, 0.0, 296.0) == TestColor { r: 242, g: 190, b: 69, a: 255 }
}

test "a pointer that keeps an even speed raises the cow" {
  set_time_limit(5m)
  tab = open_small()
  wind_by_key(tab)
  expect_to_raise(tab, [(:poison, 2s), (:moon, 2800ms)])
  for _ in 0..5 { even_stroke(tab, 220.0, 4s) }
  expect caption(tab)[0] == "Kamadhenu, the cow of plenty"
  expect tab.name_of(css(".tally")) == "3 of 7 raised"
}

test "a screen reader is told where Vasuki is, and what has been raised" {
  set_time_limit(3m)
  (kept, description) = each(
    (start_of(:first), "Vasuki swims beside Mount Mandara, in the sea of milk."),
    (
      kept_after(7),
      "Vasuki is wound around Mount Mandara, in the sea of milk. "
        + "Raised: Halahala, the poison; Chandra, the moon.",
    ),
  )
  expect open_page(kept: kept).name_of(css("canvas")) == description
}

test "README.md's first steps raise the poison" {
  set_time_limit(3m)
  tab = open_small()
  tab.key_down("left")
  wait(5s)
  expect caption(tab)[0] == "His coils close on Mount Mandara."
  tab.key_up("left")
  wait(3s)
  expect caption(tab)[0] == "Something dark lies near. Brisk strokes will stir it."
  for _ in 0..6 { key_stroke(tab, 2s) }
  expect caption(tab)[0] == "Halahala, the poison" and beads(tab) == [100, 0, 0, 0, 0, 0, 0]
}
