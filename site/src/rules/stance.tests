import ./tug { pixel }

test "however a puller moves, one heel is dug in and doesn't slide" {
  effort = each(-1.0, 0.0, 1.0)
  for distance in 200..700 {
    (before, after) = (stance(F64(distance), 1.0, effort), stance(F64(distance + 1), 1.0, effort))

    // He has gone back a pixel, so a foot that stayed put is a pixel further in front of him.
    expect [0, 1].any(leg => {
      (was, now) = (before.legs[leg].end, after.legs[leg].end)
      now.y == -9.0 and (now.x - was.x - 1.0).abs() < 0.0001
    })
  }
}

test "the asuras step back as far as the devas step forward" {
  (before, after, rank) = (Tug(), Tug().pulled(5 * pixel), each(0..3))
  expect Team.asuras.grip_distance(after, rank) - Team.asuras.grip_distance(before, rank) == 5.0
  expect Team.devas.grip_distance(after, rank) - Team.devas.grip_distance(before, rank) == -5.0
}
