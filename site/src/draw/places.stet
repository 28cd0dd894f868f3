// Where each treasure lies in the sea, and where it comes to rest.
import ../layout { sky_height }
import ../rules/plane { Point, ease, point }
import ../rules/treasure { Treasure }

pub data Spot { at: Point, size: F64 }
pub Spot is vector

pub fn spot(x: F64, y: F64, size: F64) -> Spot { Spot { at: point(x, y), size } }

pub fn Spot.toward(self, other: Spot, share: F64) -> Spot { self + (other - self) * share }

// The slower a treasure's rhythm in the first telling, the further out its picture reaches.
pub table in_sea(treasure: Treasure) -> Spot {
  :conch  => spot(0.0, 200.0, 1.25)
  :poison => spot(0.0, 235.0, 1.2)
  :tree   => spot(0.0, 262.0, 1.45)
  :moon   => spot(0.0, 268.0, 1.5)
  else    => spot(0.0, 292.0, 1.75)
}

const shivas_seat = spot(752.0, -305.0, 1.0)

// He drinks the poison over the sea. His way there goes round the tip of Vasuki's tail.
const beside_tail = spot(852.0, -305.0, 0.95)
const below_bank = spot(852.0, 400.0, 0.95)
const shiva_in_front = spot(370.0, 410.0, 1.65)

// How far Shiva has come forward, from 0 to 1, so many seconds into the poison's rising.
pub fn shivas_advance(seconds: F64) -> F64 {
  (min(seconds - 0.6, 10.9 - seconds) / 2.6).clamp(0.0, 1.0)
}

pub fn shivas_spot(advance: F64) -> Spot {
  shivas_seat
    + (beside_tail - shivas_seat) * ease(advance, 0.0, 0.22)
    + (below_bank - beside_tail) * ease(advance, 0.12, 0.72)
    + (shiva_in_front - below_bank) * ease(advance, 0.56, 1.0)
}

// His cloud is drawn in until he has passed the tail.
pub fn width_of_shivas_cloud(advance: F64) -> F64 {
  1.0 - 0.28 * (ease(advance, 0.0, 0.15) - ease(advance, 0.65, 1.0))
}

// The moon and the cow are high enough for Vasuki's crown to pass under their clouds.
table on_stage(treasure: Treasure) -> Spot {
  :poison   => Spot { at: shiva_in_front.at + point(-74.0, -92.0) * shiva_in_front.size, size: 0.28 }
  :moon     => spot(-735.0, -443.0, 0.66)
  :cow      => spot(-525.0, -447.0, 0.7)
  :conch    => spot(-315.0, -425.0, 0.62)
  :elephant => spot(300.0, -420.0, 0.76)
  :tree     => spot(500.0, -412.0, 0.74)
  :nectar   => spot(0.0, 278.0, 1.2)
}

// In an upright picture's empty sky they keep their order, and every other one can be a row higher.
table in_tall_sky(treasure: Treasure) -> (F64, Bool)? {
  :moon              => (-735.0, false)
  :cow               => (-360.0, true)
  :conch             => (0.0, false)
  :elephant          => (350.0, true)
  :tree              => (735.0, false)
  :poison or :nectar => none
}

// One row is as wide as the picture once it has grown this much.
const most_in_one_row = 1.8

// How many times their usual size the treasures can be, in one row or else in two.
fn growth(headroom: F64) -> F64 {
  max((headroom / 190.0).clamp(1.0, most_in_one_row), min(headroom / 340.0, 2.2))
}

pub fn at_rest(treasure: Treasure, headroom: F64) -> Spot {
  (usual, grown) = (on_stage(treasure), growth(headroom))
  if grown <= 1.0 { return usual }
  (x, is_higher) = in_tall_sky(treasure) else return usual
  cloud_height = if is_higher and grown > most_in_one_row { 184.0 } else { 32.0 }
  spot(x, -sky_height - (cloud_height + above_cloud * usual.size) * grown, usual.size * grown)
}

// How far a treasure at rest floats up and down.
pub const sway = 4.0

const above_cloud = 98.0

pub fn cloud_under(here: Spot) -> Point { here.at + point(0.0, above_cloud * here.size) }

pub fn cloud_size(headroom: F64) -> F64 { 0.72 * growth(headroom) }
