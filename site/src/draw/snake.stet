// Vasuki is drawn in two goes: the links that are behind the mountain, and then the rest.
import math { pi }
import ../art/ornaments { crown }
import ../art/vasuki
import ../rules/plane { angle_of, ease, heading, mix }
import ../rules/serpent { Serpent, link_count }
import ./pen { Pen }

pub type Side = behind | in_front

pub fn draw(pen: Pen, serpent: Serpent, side: Side) {
  for i in reverse 0..link_count {
    if serpent.joints[i].is_behind() != (side == :behind) { continue }
    draw_link(pen, serpent, i)
    if i == 0 { draw_heads(pen, serpent) }
  }
}

fn draw_link(pen: Pen, serpent: Serpent, link: Int) {
  (front, back) = (serpent.joints[link].on_stage(), serpent.joints[link + 1].on_stage())

  // Toward the tail his links get thinner, but no shorter.
  girth = mix(0.2, 1.0, ease(F64(link_count - link), -3.0, 11.0))
  pen.put(
    vasuki.links[link % 2],
    front,
    angle: angle_of(front - back),
    size: girth,
    stretch: 1.0 / girth,
  )
}

fn draw_heads(pen: Pen, serpent: Serpent) {
  upright = serpent.facing() + pi / 2.0
  for (fan, size) in [(-1.26, 0.92), (1.26, 0.92), (-0.65, 1.03), (0.65, 1.03), (0.0, 1.15)] {
    pen.put(vasuki.head, serpent.head(), angle: upright + fan, size: size)
  }

  pen.put(crown, serpent.head() + heading(serpent.facing()) * 77.0, angle: upright)
}
