const period = 12

// Whether holes count, after a tick at each of these draws in pixels.
fn is_counted(draws: [Int]) -> Bool {
  var warm_up = WarmUp(0)
  for draw in draws { warm_up = warm_up.after_tick(draw * pixel, period) }
  warm_up.is_done()
}

test "the warm-up takes over 20 pixels out, back and out again" {
  expect is_counted([21, 0, 21]) and is_counted([200, 179, 200])
  expect not is_counted([20, 0, 200])
  expect not is_counted([200, 180, 260])
  expect not is_counted([200, 0, 20])
}

test "he keeps still from the first tick that's within a tremble of all those after it" {
  churned = [100, 0, 60]

  // He slows to 112, and only later trembles further from where he began to slow.
  expect is_counted(churned + [100] + List.filled(9, 112) + [120])
  expect not is_counted(churned + [100] + List.filled(10, 112) + [120])
  expect is_counted(churned + [100] + List.filled(10, 112) + [121])
  expect not is_counted(churned + [100] + List.filled(11, 112) + [121])
}

// He goes to a multiple of ten pixels, and stays for some ticks.
type Tens = Int where 0 <= it <= 7
type Stay = Int where 1 <= it <= period
type Path = List<(Tens, Stay)> where it.size <= 12

// README.md's rule, worked out from the whole of his path, which starts at 0.
fn is_counted_by_rule(draws: [Int]) -> Bool {
  var since = [0] + draws
  for end in period..=draws.size {
    rest = draws[end - period..end]
    if rest.all(a => rest.all(b => a - b <= 20)) { since = draws[end - period..] }
  }

  for far in 0..since.size {
    if not since[..far].any(start => since[far] - start > 20) { continue }
    for near in far..since.size {
      if since[far] - since[near] > 20 and since[near..].any(end => end - since[near] > 20) {
        return true
      }
    }
  }

  false
}

test "the warm-up is never done sooner than the rule says, nor later if rests are dead still" (
  path: Path,
) {
  draws = path.flat_map(((tens, stay)) => List.filled(stay, 10 * tens))
  expect is_counted_by_rule(draws) or not is_counted(draws)

  wide = draws.map(draw => 3 * draw)
  expect is_counted(wide) == is_counted_by_rule(wide)
}
