import ./playing { furthest_move, is_whole, jump }

// The hand makes a circle about `center` every two seconds.
fn circle(edit winding: Winding, center: Point, radius: F64, turns: F64) {
  for tick in 0..(turns.abs() * 240.0).to_int_clamped() {
    winding.follow(center + heading(turns.sign() * tau * F64(tick) / 240.0) * radius)
  }
}

test "his head comes to rest by the hand, even if that's beyond the mountain" {
  goal = each(point(700.0, 400.0), point(-690.0, -420.0), point(740.0, 150.0))
  var winding = Winding()
  for _ in 0..360 { winding.follow(goal) }
  expect (winding.serpent().head() - goal).length() < 57.0
}

test "two circles wind him, either way round and at any size, and one and a half don't" {
  (twist, radius) = (each(Twist.all), each(140.0, 300.0, 500.0))
  var short = Winding(), enough = Winding()
  circle(edit short, waist, radius, 1.5 * twist.sign)
  circle(edit enough, waist, radius, 2.25 * twist.sign)
  expect not short.is_wound()
  expect enough.is_wound() and enough.twist() == twist
}

test "circles that leave out the mountain, or undo each other, don't wind him" {
  var winding = Winding()
  circle(edit winding, point(500.0, 0.0), 200.0, 5.0)
  for _ in 0..3 {
    circle(edit winding, waist, 300.0, 1.0)
    circle(edit winding, waist, 300.0, -1.0)
  }

  expect winding.turns() < 0.25
}

test "wherever he's led, he keeps his length and stays out of the rock" (goals: List<(i8, i8)>) {
  var winding = Winding()
  for (x, y) in goals {
    for _ in 0..30 { winding.follow(point(F64(x), F64(y)) * 7.0) }
    serpent = winding.serpent()
    expect is_whole(serpent)
    expect serpent.joints.all(joint => (joint.on_stage() - waist).length() > coil_radius - 2.0)
  }
}

// Swims for one tick, and checks the pose that it leaves him in.
fn follow_smoothly(edit winding: Winding, edit pose: Serpent, goal: Point) {
  winding.follow(goal)
  before = replace(edit pose, winding.serpent())
  expect furthest_move(before, pose) < jump
  expect pose.joints.all(joint => (joint.on_stage() - waist).length() > coil_radius - 2.0)
}

test "a pointer that's waggled over the mountain doesn't make him jump, or enter the rock" {
  set_time_limit(2m)
  (width, ticks, below) = (each(30.0, 60.0, 120.0), each(60.0, 120.0), each(10.0, 60.0))
  var winding = Winding(), pose = winding.serpent()
  for tick in 0..2400 {
    goal = waist + point(width * (tau * F64(tick) / ticks).sin(), below)
    follow_smoothly(edit winding, edit pose, goal)
  }

  expect not winding.is_wound()
}

type Scribble = List<(i8, i8, u8)> where it.size <= 30

fn follow_scribble(scribble: Scribble) -> Winding {
  var winding = Winding(), pose = winding.serpent()
  for (x, y, ticks) in scribble {
    goal = waist + point(F64(x), F64(y)) * 2.0
    for _ in 0..=ticks % 64 { follow_smoothly(edit winding, edit pose, goal) }
  }

  winding
}

test "he doesn't jump after running straight at the rock several times" {
  _ = follow_scribble([(0, 0, 3), (-81, 0, 59), (31, 59, 50), (-56, -126, 60), (60, 13, 17)])
}

// Within three seconds he has stopped by the pointer, or by the edge of the rock that it's on.
fn expect_rest(take winding: Winding, x: i8, y: i8) {
  goal = waist + point(F64(x), F64(y)) * 2.0
  for _ in 0..360 { winding.follow(goal) }
  resting = winding.serpent()
  depth_in_rock = max(coil_radius - (goal - waist).length(), 0.0)
  expect (resting.head() - goal).length() < 57.0 + depth_in_rock
  winding.follow(goal)
  expect winding.serpent() == resting
}

test "he doesn't creep past a pointer on the rock, and then set off again" {
  expect_rest(follow_scribble([(1, 1, 19), (0, 1, 52)]), 15, 9)
}

test "however the pointer darts about the mountain, he never jumps, and rests when it does" (
  scribble: Scribble,
  x: i8,
  y: i8,
) {
  set_time_limit(2m)
  expect_rest(follow_scribble(scribble), x, y)
}
