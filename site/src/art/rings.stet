// The rings of the sea, as they'd look from straight above.
import math { tau }
import random
import ../rules/plane { Point, heading, point }
import ../rules/sea { radius, ring_count }
import ./colors { ash, azure, cream, indigo, lapis, milk, pearl }
import ./paper { Cutout, circle, ink, paint, scalloped, sheet }

pub const ring_width = 72.0

// Each ring is a whole disc, whose middle is hidden by the next one in.
pub data Ring { disc: Cutout, piercings: Cutout }

pub const rings: List<Ring> = List.filled_by(ring_count, cut_ring)

pub fn outer_edge(ring: Int) -> F64 { (F64(radius(ring)) + 0.5) * ring_width }

fn cut_ring(ring: Int) -> Ring {
  white = milk.toward(if ring % 2 == 0 { cream } else { pearl }, 0.04 * F64(ring))
  Ring {
    disc: [sheet(white, scalloped(0.0, 0.0, outer_edge(ring) - 8.0, 7 * radius(ring) + 3))],
    piercings: [paint(azure.toward(ash, 0.5), piercings(ring))],
  }
}

// Small holes of several shapes, which show how the ring is turning.
fn piercings(ring: Int) -> Text {
  count = 4 * radius(ring) + 1
  var rng = random.new(ring), outline = ""
  for i in 0..count {
    angle = tau * F64(i) / F64(count)
    middle = heading(angle) * (F64(radius(ring)) * ring_width + 8.0)
    along = heading(angle).perpendicular()
    outline.add(match rng.below(3) {
      0 => sliver(middle, along * 17.0, 0.7, -0.7)
      1 => sliver(middle, along * 15.0, -1.3, -0.4)
      else => [-1.0, 0.0, 1.0]
        .map(step => bead(middle + along * (13.0 * step), 5.5 - 2.0 * step.abs()))
        .join("")
    })
  }

  outline
}

// A leaf or a crescent, depending on which way each of its two sides bulges.
fn sliver(middle: Point, to_tip: Point, bulge: F64, other_bulge: F64) -> Text {
  (start, end, out) = (middle - to_tip, middle + to_tip, to_tip.perpendicular())
  "M{pair(start)}Q{pair(middle + out * bulge)} {pair(end)}Q{pair(middle + out * other_bulge)} {pair(start)}Z"
}

fn bead(at: Point, size: F64) -> Text { circle(at.x.round(), at.y.round(), size) }

fn pair(at: Point) -> Text { "{at.x.to_fixed(1)} {at.y.to_fixed(1)}" }

// The deep water beyond the milk, from the outermost swell in.
pub const swells: Cutout = List.filled_by(
  5,
  i => paint(
    indigo.toward(lapis, 0.09 * F64(i + 1)),
    scalloped(0.0, 0.0, 1340.0 - 108.0 * F64(i), 84 - 5 * i),
  ),
)

// Only a tall window reaches these.
pub const ripples: Cutout = List.filled_by(
  7,
  i => ink(
    indigo.toward(lapis, 0.2),
    14.0,
    scalloped(0.0, 0.0, 1560.0 + 240.0 * F64(i), 48 + 5 * i),
  ),
)

// The eddy that the tortoise swims in.
pub const eddy: Cutout = [
  paint(azure, scalloped(0.0, 0.0, 176.0, 18)),
  ink(
    milk,
    5.0,
    "M160 0A150 150 0 0 1 60 126M0 160A150 150 0 0 1-126 60M-160 0A150 150 0 0 1-60-126M0-160A150 150 0 0 1 126-60",
  ),
]
