import ./playing { is_whole }

// The hand makes a circle about `center` every two seconds.
fn circle(edit winding: Winding, center: Point, radius: F64, turns: F64) {
  for tick in 0..(turns.abs() * 240.0).to_int_clamped() {
    winding.follow(center + heading(turns.sign() * tau * F64(tick) / 240.0) * radius)
  }
}

test "his head comes to rest by the hand, even if that's beyond the mountain" {
  goal = each(point(700.0, 400.0), point(-690.0, -420.0), point(740.0, 150.0))
  var winding = Winding()
  for _ in 0..360 { winding.follow(goal) }
  expect (winding.serpent().head() - goal).length() < 57.0
}

test "two circles wind him, either way round and at any size, and one and a half don't" {
  (twist, radius) = (each(Twist.all), each(140.0, 300.0, 500.0))
  var short = Winding(), enough = Winding()
  circle(edit short, waist, radius, 1.5 * twist.sign)
  circle(edit enough, waist, radius, 2.25 * twist.sign)
  expect not short.is_wound()
  expect enough.is_wound() and enough.twist() == twist
}

test "circles that leave out the mountain, or undo each other, don't wind him" {
  var winding = Winding()
  circle(edit winding, point(500.0, 0.0), 200.0, 5.0)
  for _ in 0..3 {
    circle(edit winding, waist, 300.0, 1.0)
    circle(edit winding, waist, 300.0, -1.0)
  }

  expect winding.turns() < 0.25
}

test "wherever he's led, he keeps his length and stays out of the rock" (goals: List<(i8, i8)>) {
  var winding = Winding()
  for (x, y) in goals {
    for _ in 0..30 { winding.follow(point(F64(x), F64(y)) * 7.0) }
    serpent = winding.serpent()
    expect is_whole(serpent)
    expect serpent.joints.all(joint => (joint.on_stage() - waist).length() > coil_radius - 2.0)
  }
}
