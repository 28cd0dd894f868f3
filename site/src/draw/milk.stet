// The sea of milk, seen at a slant, and the holes that are cut in its rings.
import ../art/colors { Color, gold, indigo, lapis, milk }
import ../art/rings { eddy, rings, ripples, swells }
import ../art/treasures { picture }
import ../rules/churn { meetings_to_raise }
import ../rules/coils { Twist }
import ../rules/holes
import ../rules/plane { ease, point }
import ../rules/story { Story }
import ../rules/treasure { Treasure }
import ../rules/tug { to_pixels, to_seconds }
import ./pen { Pen, beyond }
import ./places

// A ring is drawn this much as high as it's wide.
const slant = 0.58

// A ring turns through one radian for this much of the sea's own measure.
const pixels_per_radian = 58.0

const below_horizon = "M{-beyond} 0H{beyond}V{beyond}H{-beyond}Z"
const middle = point(0.0, 0.0)

pub fn draw(pen: Pen, story: Story) {
  (churn, twist) = (story.churn, story.winding.twist())
  angles = churn.sea.turns.map(turn => to_angle(turn, twist))
  offsets = holes.offsets(churn).map(turn => to_angle(turn, twist))
  pen.band(0.0, beyond, indigo)
  pen.within(below_horizon, () => {
    slanted(pen, 0.0, () => pen.paste(ripples))
    slanted(pen, 0.0, () => pen.paste(swells))
    for ring in reverse 0..rings.size {
      slanted(pen, angles[ring], () => draw_shade(pen, ring), depth: 8.0)
      slanted(pen, angles[ring], () => draw_ring(pen, ring, story, offsets[ring] - angles[ring]))
    }

    slanted(pen, 1.5 * angles[0], () => pen.paste(eddy))
  })
}

fn to_angle(turn: Int, twist: Twist) -> F64 { twist.sign * to_pixels(turn) / pixels_per_radian }

fn draw_shade(pen: Pen, ring: Int) {
  pen.faded(0.09, () => pen.silhouette(rings[ring].disc, indigo))
}

// Each ring has the whole picture cut in it, and the rings above hide all but one strip of that.
fn draw_ring(pen: Pen, ring: Int, story: Story, cut_angle: F64) {
  pen.paste(rings[ring].disc)
  pen.paste(rings[ring].piercings)
  treasure = story.sought() else return
  pen.within(rings[ring].disc[0].outline, () => {
    pen.at(middle, () => draw_hole(pen, treasure, hole_color(story)), angle: cut_angle)
  })
}

// The hole is cut tall, so that it looks right at a slant.
fn draw_hole(pen: Pen, treasure: Treasure, color: Color) {
  spot = places.in_sea(treasure)
  from_above = point(spot.at.x, spot.at.y / slant)
  pen.at(
    from_above,
    () => pen.silhouette(picture(treasure), color),
    size: spot.size / slant,
    stretch: slant,
  )
}

// The holes open as the search begins, and brighten after each meeting.
fn hole_color(story: Story) -> Color {
  glow = [indigo, lapis, gold][story.churn.meetings % meetings_to_raise]
  milk.toward(glow, ease(to_seconds(story.search_ticks), 0.0, 0.8))
}

// Draws on a turned sheet that lies `depth` below the surface.
fn slanted(pen: Pen, angle: F64, draw_flat: fn(), depth: F64 = 0.0) {
  pen.at(
    point(0.0, depth),
    () => pen.at(middle, draw_flat, angle: angle),
    size: slant,
    stretch: 1.0 / slant,
  )
}
