import ./playing { all_swaps }

test "a treasure that's put off is carried along, for as long as it's put off again" {
  expect order_of(:first, [true, false, false, false])
    == [:poison, :cow, :moon, :conch, :elephant, :tree, :nectar]
  expect order_of(:first, [true, true, true, false])
    == [:poison, :cow, :conch, :elephant, :moon, :tree, :nectar]
  expect order_of(:second, [true, false, true, true])
    == [:poison, :conch, :tree, :moon, :cow, :elephant, :nectar]
}

test "each telling has sixteen orders" {
  telling = each(Telling.all)
  expect Set.of(all_swaps.map(swaps => order_of(telling, swaps))).size == 16
}
