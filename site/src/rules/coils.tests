import ./playing { drawn_by, is_whole }
import ./serpent { link_count }

test "as he's drawn, his tail comes in by as much as his head goes out" {
  (twist, pixels) = (each(Twist.all), each(7, 50, 133, 260))
  (resting, drawn) = (coiled(Tug(), twist, 1.2), coiled(drawn_by(pixels), twist, 1.2))
  expect is_whole(drawn)
  for end in [0, link_count] {
    moved = drawn.joints[end].on_stage() - resting.joints[end].on_stage()
    expect (moved - point(F64(-pixels), 0.0)).length() < 1.0
  }
}

test "his body passes through both teams' hands" {
  serpent = coiled(drawn_by(each(0, 260)), each(Twist.all), 1.2)
  held = serpent.joints.map(joint => joint.on_stage()).filter(at => 210.0 < at.x.abs() < 415.0)
  expect held.size >= 20 and held.all(at => (at.y - grip_level).abs() < 1.0)
}

test "the mountain's near face moves with the coils that lie on it" {
  twist = each(Twist.all)
  (before, after) = (coiled(Tug(), twist, 1.2), coiled(drawn_by(5), twist, 1.2))
  rock_moved = -mountain_angle(drawn_by(5), twist) * coil_radius
  var touching = 0
  for i, joint in before.joints {
    if joint.is_behind() or joint.on_stage().x.abs() > 12.0 { continue }
    touching += 1
    expect (after.joints[i].on_stage().x - joint.on_stage().x - rock_moved).abs() < 0.2
  }

  expect touching >= 2
}
