// A cutout is a list of pieces, pasted one over another. Outlines are written as SVG paths.
import math
import ./colors { Color }

// A piece with a width is a strip that runs along its outline. Any other fills it.
pub data Piece { outline: Text, color: Text, width: F64? = none, casts_shadow: Bool = true }

pub type Cutout = List<Piece>

pub fn sheet(color: Color, outline: Str) -> Piece { Piece { outline, color: color.css() } }

pub fn strip(color: Color, width: F64, outline: Str) -> Piece {
  Piece { outline, color: color.css(), width }
}

// Paint and ink lie flat on the paper.
pub fn paint(color: Color, outline: Str) -> Piece {
  Piece { ..sheet(color, outline), casts_shadow: false }
}

pub fn ink(color: Color, width: F64, outline: Str) -> Piece {
  Piece { ..strip(color, width, outline), casts_shadow: false }
}

pub fn circle(x: F64, y: F64, radius: F64) -> Text {
  half = "a{radius} {radius} 0 1 1"
  "M{x - radius} {y} {half} {2.0 * radius} 0 {half} {-2.0 * radius} 0Z"
}

pub fn dots(radius: F64, centers: [(Int, Int)]) -> Text {
  centers.map(((x, y)) => circle(F64(x), F64(y), radius)).join(" ")
}

// A disc whose edge is cut into scallops. The nearer `flatness` is to a half, the rounder they are.
pub fn scalloped(x: F64, y: F64, radius: F64, scallops: Int, flatness: F64 = 0.7) -> Text {
  step = math.tau / F64(scallops)
  curve = radius * step * flatness
  arcs = List.filled_by(scallops, i => {
    angle = step * F64(i + 1)
    "A{curve} {curve} 0 0 1 {x + radius * angle.cos()} {y + radius * angle.sin()}"
  })

  "M{x + radius} {y} {arcs.join(" ")}Z"
}
