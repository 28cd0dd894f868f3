// What shows the player where to go: a ring of arrows round the mountain, and then a track with a
// flag at each end of the stroke.
import math { tau }
import ../art/colors { brass, cream, gold, jade, milk, saffron, vermilion }
import ../art/paper { Cutout, circle, dots, paint, sheet, strip }
import ../layout { Track, flag_height, track_below_head }
import ../rules/plane { ease, heading, point }
import ../rules/serpent { waist }
import ../rules/story { Story }
import ../rules/tug { to_pixels, to_seconds }
import ./pen { Pen }

const arrow: Cutout = [sheet(saffron, "M0 14L-10-9L0-3L10-9Z")]

const flag: Cutout = [
  strip(brass, 3.5, "M0 8V-44"),
  sheet(gold, "M0-{flag_height}L34-35L0-21Z"),
  paint(vermilion, "M3-42L24-35L3-26Z"),
]

// Marks the end of a stroke at the height of his head, where a pointer is likely to be.
const thread: Cutout = [paint(gold, dots(1.7, List.filled_by(26, i => (0, -60 - 15 * i))))]

// Slides along the track as he's drawn out.
const marker: Cutout = [sheet(cream, circle(0.0, 0.0, 10.0)), paint(jade, circle(0.0, 0.0, 7.5))]

const lamp: Cutout = [
  sheet(vermilion, "M0 6C6 18 14 22 12 32Q0 46-12 32C-14 22-6 18 0 6Z"),
  paint(gold, "M0 18Q12 34 0 38Q-12 34 0 18Z"),
  sheet(brass, "M-26 34Q0 42 26 34Q20 56 0 56Q-20 56-26 34Z"),
  paint(milk, dots(2.0, [(-12, 45), (0, 48), (12, 45)])),
]

pub fn draw_way_round(pen: Pen, story: Story, seconds: F64) {
  way = story.winding.onward().sign
  pen.faded(1.0 - ease(story.tightness(), 0.0, 0.2), () => {
    for i in 0..36 {
      angle = tau * F64(i) / 36.0 + way * 0.2 * seconds
      pen.put(arrow, waist + heading(angle) * 320.0, angle: angle, size: way)
    }
  })
}

pub fn draw_track(pen: Pen, story: Story, track: Track) {
  if story.sought() is none { return }
  pen.faded(ease(to_seconds(story.search_ticks), 0.0, 0.5), () => {
    if not track.is_below_sea() { draw_threads(pen, story, track) }
    pen.at(track.rest, () => draw_stroke(pen, story), size: track.size)
  })
}

// They don't grow with the track, or they'd cross the treasures in the sky.
fn draw_threads(pen: Pen, story: Story, track: Track) {
  for draw in [0.0, F64(story.churn.rhythm().length)] {
    pen.put(thread, point(track.rest.x - draw * track.size, track_below_head.rest.y))
  }
}

fn draw_stroke(pen: Pen, story: Story) {
  rhythm = story.churn.rhythm()
  (near, far) = (point(0.0, 0.0), point(-F64(rhythm.length), 0.0))
  pen.bar(near, far, brass, 7.0)
  for (end, outward) in [(near, 1.0), (far, -1.0)] { pen.put(flag, end, stretch: outward) }

  pen.put(marker, point(-to_pixels(story.churn.tug.turn), 0.0))
  if story.is_lamp_lit() {
    pen.put(lamp, point(-to_pixels(rhythm.draw_at(story.search_ticks)), 2.0), size: 1.3)
  }
}
