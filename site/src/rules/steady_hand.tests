import ./tug { pixel }

test "a steady hand finishes what a wild one began" {
  var churn = Churn()
  for tick in 0..1000 { churn = churn.after_tick(tick * tick % 300 * pixel) }
  expect raise_everything(churn, each(Manner.all)).raised() == Treasure.all
}
