// The two teams, as jointed puppets. The serpent passes between their bodies and their near arms.
import ../art/colors { sandal, soot }
import ../art/ornaments { crown }
import ../art/paper { Cutout, dots, paint, sheet }
import ../art/pullers { Puller, asuras, devas, pin }
import ../rules/plane { angle_of, ease, point }
import ../rules/stance { Limb, Stance, Team, stance }
import ../rules/story { Story }
import ../rules/tug { to_pixels }
import ./pen { Pen }

// The earth that a heel pushes up.
const divot: Cutout = [
  sheet(sandal, "M-6 1Q4-12 12-7Q20-9 26 1Z"),
  paint(sandal, dots(1.8, [(30, -9), (37, -4), (24, -16)])),
]

pub fn draw_bodies(pen: Pen, story: Story) {
  for_each_puller(pen, story, (puller, pose) => draw_body(pen, puller, pose))
}

pub fn draw_near_arms(pen: Pen, story: Story) {
  for_each_puller(pen, story, (puller, pose) => {
    draw_hand(pen, puller, pose.arms[0])
    draw_arm(pen, puller, pose.arms[1], shade: 0.0)
    draw_hand(pen, puller, pose.arms[1])
  })
}

fn for_each_puller(pen: Pen, story: Story, draw: fn(Puller, Stance)) {
  // The innermost ring follows the mountain's speed smoothly, which suits a lean.
  asuras_effort = (to_pixels(story.churn.sea.turns[0]) / 45.0).tanh()
  for team in Team.all {
    for rank, puller in (if team == :asuras { asuras } else { devas }) {
      distance = team.grip_distance(story.churn.tug, rank)
      pose = stance(distance, story.hold(), team.facing * asuras_effort)
      pen.at(point(-team.facing * distance, 0.0), () => draw(puller, pose), stretch: team.facing)
    }
  }
}

fn draw_body(pen: Pen, puller: Puller, pose: Stance) {
  pen.put(puller.scarf, pose.hip + point(-10.0, -6.0), angle: pose.lean - 0.5)
  draw_arm(pen, puller, pose.arms[0], shade: 0.15)
  draw_leg(pen, puller, pose.legs[0], toe_lift: 0.0, shade: 0.15)
  draw_leg(pen, puller, pose.legs[1], toe_lift: pose.lean)
  nod = -0.4 * pose.lean
  pen.put(puller.halo, pose.neck, angle: nod)
  pen.put(puller.body, pose.hip, angle: -pose.lean)
  pen.at(pose.neck, () => draw_head(pen, puller), angle: nod, size: 1.08)
}

fn draw_head(pen: Pen, puller: Puller) {
  pen.paste(puller.head)
  pen.put(crown, point(1.0, -32.0), size: 0.92)
}

fn draw_leg(pen: Pen, puller: Puller, leg: Limb, toe_lift: F64 = 0.0, shade: F64 = 0.0) {
  pen.bar(leg.joint, leg.end, puller.skin.toward(soot, shade), 13.0)
  pen.put(puller.foot, leg.end, angle: -1.2 * toe_lift)
  pen.put(divot, point(leg.end.x + 6.0, 0.0), size: 2.2 * toe_lift * ease(leg.end.y, -12.0, -9.0))
  pen.bar(leg.joint, leg.joint.mix(leg.end, 0.35), puller.cloth.toward(soot, shade), 19.0)
  pen.bar(leg.root, leg.joint, puller.cloth.toward(soot, shade), 25.0)
  pen.put(pin, leg.joint)
}

fn draw_arm(pen: Pen, puller: Puller, arm: Limb, shade: F64 = 0.0) {
  skin = puller.skin.toward(soot, shade)
  pen.bar(arm.root, arm.joint, skin, 15.0)
  pen.bar(arm.joint, arm.end, skin, 12.0)
  pen.put(pin, arm.root)
  pen.put(pin, arm.joint)
}

fn draw_hand(pen: Pen, puller: Puller, arm: Limb) {
  pen.put(puller.hand, arm.end, angle: angle_of(arm.end - arm.joint))
}
