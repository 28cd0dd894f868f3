// Where each treasure lies in the sea, and where it comes to rest.
import ../rules/plane { Point, point }
import ../rules/treasure { Treasure }

pub data Spot { at: Point, size: F64 }
pub Spot is vector

pub fn spot(x: F64, y: F64, size: F64) -> Spot { Spot { at: point(x, y), size } }

pub fn Spot.toward(self, other: Spot, share: F64) -> Spot { self + (other - self) * share }

// The slower a treasure's rhythm, the further out its picture reaches.
pub table in_sea(treasure: Treasure) -> Spot {
  :conch  => spot(0.0, 200.0, 1.25)
  :poison => spot(0.0, 235.0, 1.2)
  :tree   => spot(0.0, 262.0, 1.45)
  :moon   => spot(0.0, 268.0, 1.5)
  else    => spot(0.0, 292.0, 1.75)
}

pub const shivas_seat = point(752.0, -305.0)

pub table at_rest(treasure: Treasure) -> Spot {
  :poison   => Spot { at: shivas_seat + point(-74.0, -92.0), size: 0.17 }
  :moon     => spot(-735.0, -425.0, 0.66)
  :cow      => spot(-525.0, -412.0, 0.74)
  :conch    => spot(-315.0, -425.0, 0.62)
  :elephant => spot(300.0, -420.0, 0.76)
  :tree     => spot(500.0, -412.0, 0.74)
  :nectar   => spot(0.0, 278.0, 1.2)
}
