import ../layout
import ../rules/coils { Twist, coiled }
import ../rules/hand { Hand }
import ../rules/plane { heading }
import ../rules/playing { drawn_by }
import ../rules/stance { Team }
import ../rules/tug { to_seconds }

// The sizes in these tests are measured from the cutouts.
data Bounds { left: F64, top: F64, right: F64, bottom: F64 }

fn bounds(left: F64, top: F64, right: F64, bottom: F64) -> Bounds {
  Bounds { left, top, right, bottom }
}

fn Spot.around(self, left: F64, top: F64, right: F64, bottom: F64) -> Bounds {
  bounds(@at.x + left * @size, @at.y + top * @size, @at.x + right * @size, @at.y + bottom * @size)
}

fn Bounds.is_clear_of(self, other: Bounds) -> Bool {
  @right < other.left or other.right < @left or @bottom < other.top or other.bottom < @top
}

fn Bounds.is_on_stage(self, top: F64 = -525.0) -> Bool {
  @left >= -950.0 and @right <= 950.0 and @top >= top and @bottom <= 505.0
}

const mountain_and_tortoise = [
  bounds(-225.0, -514.0, 225.0, 0.0), bounds(-225.0, 0.0, 172.0, 104.0),
]

// His body with the bowl and the trident, and then his cloud.
fn shivas_bounds(advance: F64) -> List<Bounds> {
  (here, width) = (shivas_spot(advance), width_of_shivas_cloud(advance))
  [here.around(-92.0, -198.0, 101.0, 6.0), here.around(-128.0 * width, -24.0, 132.0 * width, 52.0)]
}

test "Shiva stays in the picture and covers no figure, all the way forward and back" {
  (tug, twist) = (drawn_by(each(0, 60, 170, 260)), each(Twist.all))
  links = coiled(tug, twist, 1.35).joints.map(joint => {
    Spot { at: joint.on_stage(), size: 1.0 }.around(-8.0, -16.0, 8.0, 16.0)
  })

  devas = bounds(0.0, -240.0, Team.devas.grip_distance(tug, 0) + 120.0, 2.0)
  for tick in 0..=Treasure.poison.rising_ticks() {
    for part in shivas_bounds(shivas_advance(to_seconds(tick))) {
      expect part.is_on_stage() and part.is_clear_of(devas)
      expect links.all(link => part.is_clear_of(link))
      expect mountain_and_tortoise.all(other => part.is_clear_of(other))
    }
  }
}

test "Shiva is half as tall again while he drinks, and in his seat before and after" {
  for seconds in [3.8, 5.0, 6.5, 8.0] { expect shivas_spot(shivas_advance(seconds)).size >= 1.5 }
  for seconds in [0.0, 11.0] {
    expect shivas_spot(shivas_advance(seconds)) == spot(752.0, -305.0, 1.0)
  }
}

const in_sky: List<Treasure> = [:moon, :cow, :conch, :elephant, :tree]

// A treasure at rest and its cloud, wherever they float to, and with their shadows.
fn resting_bounds(treasure: Treasure, headroom: F64) -> List<Bounds> {
  here = at_rest(treasure, headroom)
  cloud = Spot { at: cloud_under(here), size: cloud_size(headroom) }
  [
    here.around(-106.0, -98.0, 106.0, 98.0),
    cloud.around(-128.0, -38.0, 132.0, 37.0),
  ].map(part => Bounds { ..part, top: part.top - sway, bottom: part.bottom + sway + 3.0 })
}

test "Vasuki's crown and hoods clear every treasure and cloud, wherever the pointer is" {
  (twist, pixels) = (each(Twist.all), each(0..=26) * 10)
  resting = in_sky.flat_map(treasure => resting_bounds(treasure, 0.0))
  expect resting.all(part => part.is_on_stage())
  for y in -400..=100 by 10 {
    rear = Hand.pointing(point(0.0, F64(y)), 0.0).wanted_rear()
    serpent = coiled(drawn_by(pixels), twist, rear)

    // The crown is 38 pixels wide, and its tip is 123 beyond his neck. This leaves 5 to spare.
    tip = Spot { at: serpent.head() + heading(serpent.facing()) * 123.0, size: 1.0 }
    hoods = Spot { at: serpent.head(), size: 1.0 }.around(-91.0, -91.0, 91.0, 91.0)
    crown = tip.around(-24.0, -5.0, 46.0, 46.0)
    expect resting.all(part => part.is_clear_of(crown) and part.is_clear_of(hoods))
  }
}

test "in a tall sky of any height, the treasures are above the stage and overlap nothing" {
  for headroom in 191..=1500 {
    var placed = List<Bounds>()
    for treasure in in_sky {
      parts = resting_bounds(treasure, F64(headroom))
      for part in parts {
        expect part.is_on_stage(top: -525.0 - F64(headroom)) and part.bottom < -520.0
        expect placed.all(other => part.is_clear_of(other))
      }

      placed.append(parts)
    }
  }
}

test "at 390 by 800, the treasures in the sky and their clouds are over twice their usual size" {
  headroom = layout.fit(374.0, 624.0).headroom
  for i, least in [1.32, 1.48, 1.24, 1.52, 1.48] {
    expect at_rest(in_sky[i], headroom).size > least and cloud_size(headroom) > 1.44
  }
}
