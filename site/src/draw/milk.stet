// The sea of milk, seen at a slant.
import ../art/colors { ash, indigo, pearl }
import ../art/rings { eddy, rings, swells }
import ../rules/plane { point }
import ./pen { Pen, beyond }

// A ring is drawn this much as high as it's wide.
pub const slant = 0.58

const below_horizon = "M{-beyond} 0H{beyond}V{beyond}H{-beyond}Z"
const middle = point(0.0, 0.0)

// `angles` says how far each ring has turned.
pub fn draw(pen: Pen, angles: [F64]) {
  pen.band(0.0, beyond, indigo)
  pen.within(below_horizon, () => {
    slanted(pen, 0.0, 0.0, () => pen.paste(swells))
    for ring in reverse 0..rings.size { draw_ring(pen, ring, angles[ring]) }
    slanted(pen, 0.0, 1.5 * angles[0], () => pen.paste(eddy))
  })
}

fn draw_ring(pen: Pen, ring: Int, angle: F64) {
  disc = rings[ring].disc
  slanted(pen, 6.0, angle, () => pen.silhouette(disc, pearl))
  slanted(pen, 0.0, angle, () => {
    pen.paste(disc)
    pen.paste(rings[ring].piercings)
  })
}

// Draws on a turned sheet that lies `depth` below the surface.
fn slanted(pen: Pen, depth: F64, angle: F64, draw_flat: fn()) {
  pen.at(
    point(0.0, depth),
    () => pen.at(middle, draw_flat, angle: angle),
    size: slant,
    stretch: 1.0 / slant,
  )
}
