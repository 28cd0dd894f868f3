// The poison rises out of the sea and darkens the sky. Shiva comes forward, it gathers into his
// bowl, he drinks it, and it stays in his throat.
import ../art/colors { indigo, plum }
import ../art/scenery { cloud }
import ../art/shiva
import ../rules/churn { Churn }
import ../rules/plane { ease, point }
import ./pen { Pen, beyond }
import ./places { shivas_advance, shivas_spot, width_of_shivas_cloud }
import ./rising { seconds_risen }

pub fn draw_gloom(pen: Pen, churn: Churn) {
  age = seconds_risen(churn, :poison)
  pen.faded(
    0.6 * (ease(age, 0.3, 2.5) - ease(age, 7.5, 10.0)),
    () => pen.band(-beyond, beyond, plum.toward(indigo, 0.5)),
  )
}

pub fn draw_shiva(pen: Pen, churn: Churn) {
  age = seconds_risen(churn, :poison)
  advance = shivas_advance(age)
  here = shivas_spot(advance)
  pen.at(here.at, () => {
    pen.put(cloud, point(0.0, 14.0), stretch: width_of_shivas_cloud(advance))
    pen.paste(shiva.seated)
    pen.faded(ease(age, 6.5, 7.6), () => pen.paste(shiva.blue_throat))
    pen.paste(shiva.face)
    pen.faded(ease(seconds_risen(churn, :moon), 4.0, 6.0), () => pen.paste(shiva.crescent))
    draw_bowl_arm(pen, ease(age, 5.4, 6.4) - ease(age, 7.4, 8.3))
  }, size: here.size)
}

// `lift` goes from 0, with the bowl held out, to 1, with it at his lips.
fn draw_bowl_arm(pen: Pen, lift: F64) {
  elbow = point(-47.0, -56.0).mix(point(-40.0, -68.0), lift)
  hand =
    point(-74.0, -68.0).mix(point(-7.0, -101.0), lift) + point(0.0, -36.0 * lift * (1.0 - lift))
  pen.bar(point(-32.0, -89.0), elbow, shiva.skin, 13.0)
  pen.bar(elbow, hand + point(2.0, 4.0), shiva.skin, 11.0)
  pen.put(shiva.bowl, hand, angle: 0.3 * lift)
}
