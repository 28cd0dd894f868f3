// The sky, the far waves, the deep water round the sea of milk, and the two banks.
import random
import ../art/colors { Color, hex, indigo }
import ../art/paper { Cutout, scalloped, sheet }
import ../art/scenery
import ../rules/plane { Point, ease, mix, point }
import ./pen { Pen, beyond }

// The sky is a stack of discs behind the mountain, from the widest in.
const sky_discs: List<Cutout> =
  List.filled_by(7, i => [sheet(indigo, scalloped(0.0, 0.0, 1190.0 - 150.0 * F64(i), 64 - 7 * i))])

const stars = scatter_stars()

fn scatter_stars() -> List<Point> {
  var rng = random.new(108), found = List<Point>()
  for i in 0..90 {
    found.push(
      point(
        -1080.0 + 120.0 * (F64(i % 18) + rng.float()),
        -230.0 - 150.0 * (F64(i / 18) + rng.float()),
      )
    )
  }

  found
}

// The sky's colors, from its edge in to the mountain.
const night = [0x11163d, 0x141b46, 0x172150, 0x1b285c, 0x20306a, 0x26397a, 0x2d448a, 0x35509c]
const twilight = [0x1c1450, 0x25175c, 0x301b68, 0x3d2074, 0x4b267f, 0x5a2c88, 0x6b338f, 0x7f3b93]
const morning = [0x2b1856, 0x3d1a5f, 0x541e63, 0x702163, 0x92255c, 0xb83152, 0xec7440, 0xffe29a]

// `dawn` goes from 0, at night, to 1.
fn sky_color(layer: Int, dawn: F64) -> Color {
  dark = hex(night[layer]).toward(hex(twilight[layer]), ease(dawn, 0.0, 0.45))
  dark.toward(hex(morning[layer]), ease(dawn, 0.4, 1.0))
}

pub fn draw_sky(pen: Pen, dawn: F64, seconds: F64) {
  pen.band(-beyond, 0.0, sky_color(0, dawn))
  for i, disc in sky_discs {
    pen.at(point(0.0, -190.0), () => pen.silhouette(disc, sky_color(i + 1, dawn)))
  }

  for i, at in stars {
    twinkle = 0.6 + 0.15 * F64(i % 3) + 0.2 * (seconds + F64(i)).sin()
    pen.put(scenery.star, at, size: twinkle * (1.0 - 0.6 * dawn))
  }
}

// How many steps of this size it takes to get from the middle to the picture's edge.
fn steps_to_edge(pen: Pen, step: F64) -> Int { (pen.reach / step).ceil().to_int_clamped() }

pub fn draw_far_waves(pen: Pen, seconds: F64) {
  step = 80.0
  last = steps_to_edge(pen, step)
  for i in -last..=last {
    pen.put(scenery.far_wave, point(step * F64(i), 3.0 + 3.0 * (0.9 * seconds + F64(i)).sin()))
  }
}

pub fn draw_banks(pen: Pen) {
  step = 119.0
  for side in [-1.0, 1.0] {
    for i in 0..steps_to_edge(pen, step) {
      pen.put(scenery.bank, point(side * (160.0 + step * F64(i)), 0.0), stretch: side)
    }
  }
}

const lilies = [(point(790.0, 330.0), 1.0), (point(640.0, 440.0), 0.8), (point(850.0, 455.0), 0.62)]

pub fn draw_lilies(pen: Pen, seconds: F64) {
  for side in [-1.0, 1.0] {
    for (at, size) in lilies {
      sway = 0.05 * (0.8 * seconds + side * at.x).sin()
      pen.put(scenery.water_lily, point(side * at.x, at.y), angle: sway, size: size, stretch: side)
    }
  }
}

// Flowers rain from heaven once the nectar is won.
pub fn draw_petals(pen: Pen, size: F64, seconds: F64) {
  if size <= 0.0 { return }
  for i, start in stars {
    drift = seconds + F64(i)
    fallen = (start.y / 750.0 + seconds * (0.035 + 0.005 * F64(i % 4))).floor_mod(1.0)
    at = point(start.x + 30.0 * (0.8 * drift).sin(), mix(-700.0, 480.0, fallen))
    growth = ease(fallen, 0.0, 0.1) - ease(fallen, 0.9, 1.0)
    pen.put(
      scenery.petals[i % 3],
      at,
      angle: drift,
      size: size * growth,
      stretch: (1.3 * drift).cos(),
    )
  }
}
