// Vasuki's body is a chain of equal links. Every pose is made by laying those links end to end,
// so no pose can make him longer or shorter.
import vectors { Vec3, vec3 }
import ./plane { Point, angle_of, heading, point, step_toward }
import ./tug { pixel, serpent_length }

pub const link_length = 20
pub const link_count = serpent_length / (link_length * pixel)

// The middle of the mountain's waist, and how far from it he lies when he's wound tight.
pub const waist = point(0.0, -135.0)
pub const coil_radius = 88.0

// A place, as seen from the mountain's waist. The angle counts whole turns too, so that two poses
// can be blended without passing through the rock. `drop` moves it straight down the stage.
pub data Place { angle: F64, radius: F64, drop: F64 = 0.0 }
pub Place is vector

pub fn Place.on_stage(self) -> Point { waist + heading(@angle) * @radius + point(0.0, @drop) }

// Close to the mountain he stands out from the page, toward the viewer or away.
fn Place.in_space(self) -> Vec3<F64> {
  Vec3.of(
    @on_stage(),
    coil_radius * @angle.sin() * (coil_radius / max(@radius, coil_radius)).powi(2),
  )
}

pub data Joint { position: Vec3<F64>, nearest: Place }

pub fn Joint.on_stage(self) -> Point { @position.xy() }

// Bunched links zigzag in depth, so a joint's side goes by how far round the mountain it is.
pub fn Joint.is_behind(self) -> Bool { @nearest.angle.sin() < 0.0 }

// His joints, from his head to the tip of his tail.
pub type Serpent { pub readonly joints: List<Joint> }
  claim (@joints.size - 1) * link_length * pixel == serpent_length

// Lays him along a path that starts at his head. If it's too short, the rest of him lies straight.
pub fn Serpent.along(path: [Place]) -> Serpent {
  require not path.is_empty()

  link = F64(link_length)
  spots = path.map(place => place.in_space())
  onward = (spots[spots.size - 1] - spots[max(spots.size - 2, 0)]).normalize()
  var position = spots[0], direction = vec3(1.0, 0.0, 0.0), ahead = 0
  var joints: List<Joint> = [Joint { position, nearest: path[0] }]
  for _ in 0..link_count {
    var passed = position
    while ahead < spots.size and (spots[ahead] - position).length() < link {
      passed = spots[ahead]
      ahead += 1
    }

    turned = if ahead < spots.size {
      aim(passed - position, spots[ahead] - position)
    } else {
      onward
    }

    direction = turned else direction
    position += direction * link
    joints.push(Joint { position, nearest: path[min(ahead, path.size - 1)] })
  }

  Serpent { joints }
}

// The direction in which a link's end meets the path, given a spot within its reach and the next.
fn aim(near: Vec3<F64>, far: Vec3<F64>) -> Vec3<F64>? {
  near.mix(far, (F64(link_length) - near.length()) / (far.length() - near.length())).normalize()
}

// Where his joints should be, part of the way from this pose to another.
pub fn Serpent.blended(self, other: Serpent, share: F64) -> List<Joint> {
  spaced_along(
    List.filled_by(@joints.size, i => between(@joints[i].nearest, other.joints[i].nearest, share))
  )
}

// Measures out his joints along a path, and straight on past its end. They bunch up in a tight
// loop. Whole links would cut across it, and all that followed would leap round the mountain.
fn spaced_along(path: [Place]) -> List<Joint> {
  legs = List.filled_by(path.size - 1, i => path[i + 1].in_space() - path[i].in_space())
  var joints = List<Joint>(), leg = 0, distance = 0.0
  for _ in 0..=link_count {
    while leg < legs.size - 1 and distance >= legs[leg].length() {
      distance -= legs[leg].length()
      leg += 1
    }

    share = if distance < legs[leg].length() { distance / legs[leg].length() } else { 1.0 }
    nearest = between(path[leg], path[leg + 1], share)
    overrun = legs[leg].normalize_or_zero() * max(distance - legs[leg].length(), 0.0)
    joints.push(Joint { position: nearest.in_space() + overrun, nearest })
    distance += F64(link_length)
  }

  joints
}

fn between(from: Place, to: Place, share: F64) -> Place { from + (to - from) * share }

// Moves each joint toward its goal, with none going further across the stage than `reach`.
pub fn Serpent.moved_toward(self, goal: [Joint], reach: F64) -> Serpent {
  link = F64(link_length)
  var position = Vec3.of(step_toward(@head(), goal[0].on_stage(), reach), goal[0].position.z)
  var joints: List<Joint> = [Joint { ..goal[0], position }]
  for i in 1..=link_count {
    (was, wanted, pin) = (@joints[i].on_stage(), goal[i], position.xy())

    // Its link drags it no further than the joint before it moved, and it spends what's left.
    dragged = step_toward(pin, was, link)
    spare = max(reach - (dragged - was).length(), 0.0)
    spot = step_toward(dragged, step_toward(pin, wanted.on_stage(), link), spare)

    // A link whose ends are too near on the stage stands out from the page.
    depth = max(link * link - (spot - pin).length_squared(), 0.0).sqrt()
    position =
      Vec3.of(spot, position.z + (if wanted.position.z < position.z { -depth } else { depth }))
    joints.push(Joint { ..wanted, position })
  }

  Serpent { joints }
}

pub fn Serpent.head(self) -> Point { @joints[0].on_stage() }

pub fn Serpent.facing(self) -> F64 { angle_of(@head() - @joints[2].on_stage()) }
