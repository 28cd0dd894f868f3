// How far each ring swings once the sea has settled into strokes that take `ticks` each way. The
// mountain turns at the same speed, whatever their length.
fn swings(ticks: Int) -> List<Int> {
  var sea = Sea.still(), widest = List.filled(ring_count, 0)
  for tick in 0..6000 {
    sea = sea.stirred(if tick / ticks % 2 == 0 { 10_000 } else { -10_000 })
    if tick < 4000 { continue }
    for ring in 0..ring_count { widest[ring] = max(widest[ring], sea.turns[ring].abs()) }
  }

  widest
}

test "a turn of the mountain is handed outward one ring at a time" {
  once = Sea.still().stirred(5000)
  expect once.turns == [5000, 0, 0, 0, 0, 0, 0, 0, 0]
  expect once.stirred(0).turns == [4900, 100, 0, 0, 0, 0, 0, 0, 0]
}

test "long, slow strokes swing the outermost ring over a third as far as the innermost" {
  slow = swings(300)
  expect slow[8] * 3 > slow[0]
}

test "quick strokes stir only the nearest rings" {
  quick = swings(60)
  expect quick[1] * 4 > quick[0]
  expect quick[4..].all(swing => swing * 50 < quick[0])
}

test "the slower the stroke, the further the outermost ring swings" {
  outermost = [100, 150, 200, 300, 400].map(ticks => swings(ticks)[8])
  for i in 1..outermost.size { expect outermost[i - 1] < outermost[i] }
}

test "the same turn counts for more on a wider ring" {
  expect Sea { turns: [10, 0, 0, 0, 0, 0, 0, 0, 0] }.distance_to(Sea.still()) == 30
  expect Sea { turns: [10, 0, 0, 0, 0, 0, 0, 0, -10] }.distance_to(Sea.still()) == 110
}
