// Treasures in full color: glimpsed as their holes meet, lifting out, and at rest in the sky.
import math { pi, tau }
import ../art/colors { gold, indigo }
import ../art/paper { Cutout, paint }
import ../art/scenery { cloud }
import ../art/treasures { glory, picture }
import ../rules/churn { Churn, meetings_to_raise }
import ../rules/plane { ease, point }
import ../rules/treasure { Treasure }
import ../rules/tug { to_seconds }
import ./pen { Pen }
import ./places { Spot, at_rest, cloud_size, cloud_under, in_sea, spot, sway }

const ray: Cutout = [paint(gold, "M-11-134L0-190L11-134Z")]

// Where a treasure is held up to be seen, before it goes to its place.
const shown = spot(0.0, 268.0, 1.32)

// How far a treasure has got through its rising. That's 0 before it, and all of it afterward.
pub fn seconds_risen(churn: Churn, treasure: Treasure) -> F64 {
  if churn.phase() == :rising(treasure) { return to_seconds(churn.ticks_since_meeting) }
  if churn.raised().has(treasure) { to_seconds(treasure.rising_ticks()) } else { 0.0 }
}

pub fn draw_in_sky(pen: Pen, churn: Churn, headroom: F64, seconds: F64) {
  for treasure in churn.raised() {
    if treasure is :poison | :nectar or churn.phase() == :rising(treasure) { continue }
    draw_on_cloud(pen, treasure, floating(treasure, headroom, seconds), cloud_size(headroom))
  }
}

pub fn draw_in_front(pen: Pen, churn: Churn, headroom: F64, seconds: F64) {
  age = to_seconds(churn.ticks_since_meeting)
  match churn.phase() {
    :seeking(_) if churn.meetings % meetings_to_raise == 0 => return
    :seeking(treasure) => pen.faded(1.0 - ease(age, 0.15, 0.7), () => draw_glimpse(pen, treasure))
    :rising(treasure) => draw_rising(pen, treasure, age, headroom, seconds)
    :finished => {
      draw_glory(pen, floating(:nectar, headroom, seconds), 1.0, seconds)
      draw_picture(pen, :nectar, floating(:nectar, headroom, seconds))
    }
  }
}

// A white treasure needs a dark edge to be seen against the milk.
fn draw_glimpse(pen: Pen, treasure: Treasure) {
  draw_bed(pen, treasure)
  draw_picture(pen, treasure, in_sea(treasure))
}

fn draw_bed(pen: Pen, treasure: Treasure) {
  bed = in_sea(treasure)
  pen.at(bed.at, () => pen.silhouette(picture(treasure), indigo, margin: 3.0), size: bed.size)
}

fn draw_rising(pen: Pen, treasure: Treasure, age: F64, headroom: F64, seconds: F64) {
  pen.faded(1.0 - ease(age, 0.5, 2.0), () => draw_bed(pen, treasure))

  // The poison lands sooner, so that Shiva has time to go back to his seat.
  (lift, flight) =
    (ease(age, 0.2, 2.0), ease(age, 3.8, if treasure == :poison { 5.1 } else { 6.5 }))
  hop = spot(0.0, -80.0, 0.4) * (pi * lift).sin()
  here = (in_sea(treasure).toward(shown, lift) + hop).toward(
    floating(treasure, headroom, seconds),
    flight,
  )
  if treasure == :poison { return draw_poison(pen, here, age, seconds) }

  leaving = if treasure == :nectar { 0.0 } else { flight }
  draw_glory(pen, here, lift * (1.0 - leaving), seconds)
  draw_on_cloud(pen, treasure, here, leaving * cloud_size(headroom))
}

// It flickers until it has sunk into Shiva's bowl.
fn draw_poison(pen: Pen, here: Spot, age: F64, seconds: F64) {
  size = here.size * (1.0 - ease(age, 5.1, 5.7))
  pen.put(picture(:poison), here.at, size: size, stretch: 1.0 + 0.04 * (5.0 * seconds).sin())
}

fn floating(treasure: Treasure, headroom: F64, seconds: F64) -> Spot {
  at_rest(treasure, headroom)
    + spot(0.0, sway * (0.7 * seconds + 2.0 * F64(Int(treasure))).sin(), 0.0)
}

fn draw_picture(pen: Pen, treasure: Treasure, here: Spot) {
  pen.put(picture(treasure), here.at, size: here.size)
}

fn draw_on_cloud(pen: Pen, treasure: Treasure, here: Spot, size_of_cloud: F64) {
  pen.put(cloud, cloud_under(here), size: size_of_cloud)
  draw_picture(pen, treasure, here)
}

fn draw_glory(pen: Pen, here: Spot, openness: F64, seconds: F64) {
  size = here.size * openness
  for i in 0..28 {
    pen.put(
      ray,
      here.at,
      angle: tau * F64(i) / 28.0 + 0.06 * seconds,
      size: size * (1.0 - 0.1 * F64(i % 2)),
    )
  }

  pen.put(glory, here.at, size: size)
}
