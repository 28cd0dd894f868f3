import ./playing { is_whole }

test "any path, however short or crooked, leaves every link its length" (
  first: (i8, u8),
  rest: List<(i8, u8)>,
) {
  path = ([first] + rest).map(((angle, radius)) => Place {
    angle: F64(angle) / 9.0,
    radius: F64(radius) * 4.0,
  })

  expect is_whole(Serpent.along(path))
}

test "on a straight path he's 2,540 pixels from head to tail" {
  serpent =
    Serpent.along(List.filled_by(900, i => Place { angle: 0.0, radius: 100.0 + F64(i) * 3.0 }))
  expect serpent.head() == point(100.0, -135.0)
  expect serpent.joints[link_count].on_stage().x.is_near(2640.0, 0.001)
}
