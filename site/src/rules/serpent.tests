import ./playing { furthest_move, is_whole }

fn crooked(first: (i8, u8), rest: List<(i8, u8)>) -> Serpent {
  path = ([first] + rest).map(((angle, radius)) => Place {
    angle: F64(angle) / 9.0,
    radius: F64(radius) * 4.0,
  })

  Serpent.along(path)
}

test "any path, however short or crooked, leaves every link its length" (
  first: (i8, u8),
  rest: List<(i8, u8)>,
) {
  expect is_whole(crooked(first, rest))
}

test "he gets from any pose to any other, whole, and no faster than he's allowed" (
  from: ((i8, u8), List<(i8, u8)>),
  to: ((i8, u8), List<(i8, u8)>),
) {
  goal = crooked(to.0, to.1)
  var pose = crooked(from.0, from.1)
  for _ in 0..360 {
    next = pose.moved_toward(goal.joints, 36.0)
    expect is_whole(next) and furthest_move(pose, next) < 36.001
    pose = next
  }

  for i, joint in pose.joints {
    expect (joint.position - goal.joints[i].position).length() < 0.001
  }
}

test "on a straight path he's 2,540 pixels from head to tail" {
  serpent =
    Serpent.along(List.filled_by(900, i => Place { angle: 0.0, radius: 100.0 + F64(i) * 3.0 }))
  expect serpent.head() == point(100.0, -135.0)
  expect serpent.joints[link_count].on_stage().x.is_near(2640.0, 0.001)
}
