fn held_at(take tug: Tug, wanted: Int) -> Tug {
  for _ in 0..ticks_per_second { tug = tug.pulled(wanted) }
  tug
}

test "what the asuras draw out comes off the devas' end, and turns the mountain" {
  tug = held_at(Tug(), 100 * pixel)
  expect (tug.neck, tug.tail, tug.turn) == (710 * pixel, 670 * pixel, 100 * pixel)
}

test "he can't be drawn out past the end, however far the hand goes" {
  expect held_at(Tug(), Int.max_value()).turn == 260 * pixel
  expect held_at(Tug(), Int.min_value()).turn == 0
}

test "the gods haul him all the way back within a second of being let go" (wanted: Int) {
  expect held_at(held_at(Tug(), wanted), 0) == Tug()
}
