import ./rules/coils { Twist, coiled }
import ./rules/plane { heading }
import ./rules/treasure { Treasure }
import ./rules/tug { Tug, ticks_per_second }

data Canvas { width: Side, height: Side }
type Side = Int where 100 <= it <= 4000

// Whether it shows everything within `margin` of a point of the stage.
fn Canvas.shows(self, at: Point, margin: F64) -> Bool {
  fitted = fit(F64(@width), F64(@height))
  (spot, room) = (fitted.origin + at * fitted.scale, margin * fitted.scale)
  room <= spot.x <= F64(@width) - room and room <= spot.y <= F64(@height) - room
}

test "in any window, all of a wound serpent shows wherever the pointer is" (
  canvas: Canvas,
  twist: Twist,
  x: i16,
  y: i16,
) {
  hand = fit(F64(canvas.width), F64(canvas.height)).hand_at(point(F64(x), F64(y)))
  var tug = Tug()
  for _ in 0..ticks_per_second {
    tug = tug.pulled(hand.wanted_draw(tug, Treasure.nectar.rhythm()))
  }

  serpent = coiled(tug, twist, hand.wanted_rear())
  expect serpent.joints.all(joint => canvas.shows(joint.on_stage(), 16.0))

  // His hoods fan out by 86 pixels, and the tip of his crown is 123 beyond his neck.
  expect canvas.shows(serpent.head(), 86.0)
  expect canvas.shows(serpent.head() + heading(serpent.facing()) * 123.0, 2.0)
}
