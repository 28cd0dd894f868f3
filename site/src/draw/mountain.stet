// The mountain is a top that stands on its point: tiers of crags that open out into a circle of
// peaks. Each crag and peak goes round the axis, so that the turning can be seen.
import math { tau }
import ../art/colors { azure, clay, gold, lotus, mauve, milk, rose, sandal }
import ../art/mandara
import ../art/ornaments { crown }
import ../art/paper { Cutout }
import ../rules/plane { Point, point }
import ./pen { Pen }

// `flare` is the angle by which the crags lean outward.
data Tier { level: F64, radius: F64, crags: Int, flare: F64 = 0.0, has_trees: Bool = false }

// From the top down, which is the order that they overlap in.
const tiers = [
  Tier { level: -258.0, radius: 152.0, crags: 21, flare: 0.5, has_trees: true },
  Tier { level: -224.0, radius: 116.0, crags: 17, flare: 0.7 },
  Tier { level: -188.0, radius: 78.0, crags: 13, flare: 0.7 },
  Tier { level: -150.0, radius: 62.0, crags: 9, flare: 0.2 },
  Tier { level: -112.0, radius: 62.0, crags: 9 },
  Tier { level: -74.0, radius: 62.0, crags: 9 },
  Tier { level: -36.0, radius: 54.0, crags: 8, flare: 0.15 },
]

const crags: List<Cutout> =
  [lotus, mauve, sandal, rose, gold].map(color => mandara.crag(color.toward(clay, 0.45)))

const peaks: List<Cutout> =
  [mauve, azure.toward(mauve, 0.4)].map(color => mandara.peak(color, milk))

const summit = mandara.peak(rose, gold)
const peak_count = 6

// The mountain has turned through `angle`.
pub fn draw(pen: Pen, angle: F64, seconds: F64) {
  draw_tortoise(pen, seconds)
  draw_crags(pen, angle, from: -0.5, to: 0.0)
  pen.paste(mandara.core)
  draw_peaks(pen, angle)
  draw_crags(pen, angle, from: 0.0, to: 1.0)
}

fn draw_tortoise(pen: Pen, seconds: F64) {
  paddle = 0.14 * (1.3 * seconds).sin()
  pen.put(mandara.flipper, point(-84.0, 54.0), angle: paddle)
  pen.put(mandara.flipper, point(84.0, 54.0), angle: paddle, stretch: -1.0)
  pen.paste(mandara.tortoise)
  pen.put(crown, point(-189.0, 17.0), angle: -0.1, size: 0.85)
}

// A point on a circle round the axis. A bearing of 0 is nearest to the viewer.
fn around(level: F64, radius: F64, bearing: F64) -> Point {
  point(-radius * bearing.sin(), level + 0.16 * radius * bearing.cos())
}

fn draw_peaks(pen: Pen, angle: F64) {
  bearings = List.filled_by(peak_count, i => (i, angle + tau * F64(i) / F64(peak_count)))
  for drawn, (i, bearing) in bearings.sorted_by(peak => peak.1.cos()) {
    if drawn == peak_count / 2 {
      pen.paste(mandara.flagpole)
      pen.put(mandara.pennant, point(0.0, 0.0), stretch: angle.cos())
      pen.put(summit, point(0.0, -270.0), size: 1.12)
    }

    pen.put(
      peaks[i % 2],
      around(-292.0, 112.0, bearing),
      size: 0.6 + 0.07 * F64(i % 3),
      stretch: 1.1,
    )
  }
}

// Draws the crags whose nearness is in a range, where -1 is the far side and 1 the near.
fn draw_crags(pen: Pen, angle: F64, from: F64 = -1.0, to: F64 = 1.0) {
  for row, tier in tiers {
    for i in 0..tier.crags {
      bearing = angle + tau * (F64(i) + 0.5 * F64(row)) / F64(tier.crags)
      if not (from < bearing.cos() <= to) { continue }

      foot = around(tier.level, tier.radius, bearing)
      lean = -tier.flare * bearing.sin()
      if tier.has_trees and i % 3 == 0 {
        pen.put(mandara.small_tree, foot, angle: lean, size: 1.15)
      }

      width = 0.55 + 0.45 * bearing.cos().abs()
      pen.put(crags[(i + 2 * row) % crags.size], foot, angle: lean, size: 0.9, stretch: width / 0.9)
    }
  }
}
