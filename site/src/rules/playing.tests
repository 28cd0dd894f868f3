// Helpers for playing the rules without a page. It has no tests of its own.
import math { pi }
import ./churn { Churn }
import ./coils { Twist }
import ./hand { Hand }
import ./order { Swaps }
import ./plane { mix, point }
import ./progress { Progress }
import ./rhythm { Rhythm }
import ./serpent { Serpent }
import ./story { Story }
import ./telling { Telling }
import ./treasure { Treasure }
import ./tug { Tug, pixel }

// A treasure, as it's sought in one telling.
pub data Goal { telling: Telling, treasure: Treasure }

pub const goals: List<Goal> =
  Telling.all.flat_map(telling => telling.order().map(treasure => Goal { telling, treasure }))

pub const all_swaps: List<Swaps> =
  List.filled_by(16, n => [n % 2 == 1, n / 2 % 2 == 1, n / 4 % 2 == 1, n / 8 == 1])

pub fn first(treasure: Treasure) -> Goal { Goal { telling: :first, treasure } }

pub fn Goal.rhythm(self) -> Rhythm { @telling.rhythm(@treasure) }

// How many steady strokes raise it after a rest. The conch's holes line up in the first, which
// doesn't count.
pub fn Goal.most_strokes(self) -> Int {
  if @treasure == :conch { 7 } else { 6 }
}

// How many meetings there have been when the search for it begins, in the usual order.
pub fn Goal.meetings_before(self) -> Int {
  3 * (@telling.order().find(@treasure) else panic("it's in every telling"))
}

// What's kept after so many meetings.
pub fn kept_after(
  meetings: Int,
  telling: Telling = :first,
  twist: Twist = :counterclockwise,
  is_rising: Bool = false,
) -> Progress {
  Progress { telling, twist, meetings, is_rising }
}

// The story that a return finds after so many meetings.
pub fn returning(telling: Telling, meetings: Int) -> Story {
  Story.resumed(kept_after(meetings, telling: telling))
}

pub fn drawn_by(pixels: Int) -> Tug {
  var tug = Tug()
  for _ in 0..60 { tug = tug.pulled(pixels * pixel) }
  tug
}

pub fn after_strokes(take churn: Churn, rhythm: Rhythm, strokes: Int) -> Churn {
  for tick in 0..strokes * rhythm.period { churn = churn.after_tick(rhythm.draw_at(tick)) }
  churn
}

pub type Percent = Int where 0 <= it <= 100

// There are two ways to be between the lamp, which is 0, and an even speed, which is 100. A hand
// can blend the two all the way, or cruise for part of it and slow into the flags over the rest.
pub type Style = blending(Percent) | cruising(Percent)

pub const styles: List<Style> = [
  :blending(0), :blending(50), :blending(100), :cruising(30), :cruising(70),
]

// One stroke out and back, in pixels and ticks. It shares no code with the rhythms that it tests.
pub data Stroke { length: F64, ticks: Int, style: Style, from: F64 = 0.0 }

pub fn even_stroke(length: Int, milliseconds: Int) -> Stroke {
  Stroke { length: F64(length), ticks: milliseconds * 120 / 1000, style: :blending(100) }
}

// `length` and `time` are percentages of what the treasure asks for.
pub fn stroke_for(goal: Goal, style: Style, length: Int = 100, time: Int = 100) -> Stroke {
  Stroke {
    length: F64(goal.treasure.pixels * length) / 100.0,
    ticks: (goal.rhythm().period * time + 50) / 100,
    style,
  }
}

pub fn Stroke.pixels_at(self, tick: Int) -> F64 {
  @from + @length * @style.way_out(2.0 * F64(min(tick, @ticks - tick)) / F64(@ticks))
}

// The share of the way from one flag to the other that's covered in this share of the time.
fn Style.way_out(self, time: F64) -> F64 {
  if time > 0.5 { return 1.0 - @way_out(1.0 - time) }
  match self {
    :blending(percent) => mix((1.0 - (pi * time).cos()) / 2.0, time, F64(percent) / 100.0)
    :cruising(percent) => {
      ramp = F64(100 - percent) / 200.0
      on_ramp = 2.0 * ramp / pi
      covered = if time < ramp {
        on_ramp * (1.0 - (time / on_ramp).cos())
      } else {
        on_ramp + time - ramp
      }

      covered / (1.0 + 2.0 * (on_ramp - ramp))
    }
  }
}

// A pointer that asks for him to be drawn out by this much.
pub fn pointer_at(pixels: F64) -> Hand { :pointing(point(0.0, 0.0), pixels) }

// What a pointer does in each of so many ticks.
pub fn pointer(ticks: Int, pixels_at: fn(Int) -> F64) -> List<Hand> {
  List.filled_by(ticks, tick => pointer_at(pixels_at(tick)))
}

pub fn make_strokes(edit story: Story, stroke: Stroke, times: Int) {
  for tick in 0..times * stroke.ticks {
    story.tick(pointer_at(stroke.pixels_at(tick % stroke.ticks)))
  }
}

// Makes strokes that are too small for any holes to meet.
pub fn fumble(edit story: Story, times: Int) {
  make_strokes(edit story, even_stroke(30, 400), times)
}

pub fn raises(goal: Goal, strokes: [Stroke]) -> Bool {
  var churn = seeking(goal)
  for stroke in strokes {
    for tick in 0..stroke.ticks {
      churn = churn.after_tick((stroke.pixels_at(tick) * F64(pixel)).to_int_clamped())
    }
  }

  churn.raised().has(goal.treasure)
}

// A churning in which the search for this treasure has just begun.
pub fn seeking(goal: Goal) -> Churn {
  var churn = Churn(goal.telling)
  for tick in 0..100_000 {
    match churn.phase() {
      :seeking(sought) if sought == goal.treasure => return churn
      :seeking(sought) => churn = churn.after_tick(goal.telling.rhythm(sought).draw_at(tick))
      else => churn = churn.after_tick(0)
    }
  }

  panic("the {goal.treasure.name} was never reached")
}

// Whether he has all of his 127 links, and each is 20 pixels long.
pub fn is_whole(serpent: Serpent) -> Bool {
  joints = serpent.joints
  links =
    List.filled_by(joints.size - 1, i => (joints[i + 1].position - joints[i].position).length())
  links.size == 127 and links.all(length => (length - 20.0).abs() < 0.000001)
}

// A joint that crosses this much of the stage in one tick, which is two links, has jumped.
pub const jump = 40.0

// How far across the stage any joint has gone between two poses.
pub fn furthest_move(before: Serpent, after: Serpent) -> F64 {
  var furthest = 0.0
  for i, joint in after.joints {
    furthest = max(furthest, (joint.on_stage() - before.joints[i].on_stage()).length())
  }

  furthest
}
