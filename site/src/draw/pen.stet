// Pastes paper onto the canvas.
import browser
import ../art/colors { Color }
import ../art/paper { Piece }
import ../rules/plane { Point }

const shadow = "rgb(28 14 48 / 0.26)"

// Each outline is parsed once. So draw only fixed outlines, and move them with `Pen.at`.
var paths = Map<Text, Path2D>()

fn path_of(outline: Str) -> Path2D {
  if @paths.get(outline) is some(known) { return known }
  path = Path2D(outline)
  @paths[outline] = path
  path
}

// `reach` is how far the canvas goes on each side of the stage's middle.
pub type Pen { context: CanvasRenderingContext2D, pub readonly reach: F64 }

// A pen that draws in the stage's pixels, which are `scale` times the size of the canvas's.
pub fn Pen.new(context: CanvasRenderingContext2D, origin: Point, scale: F64) -> Pen {
  context.set_transform(scale, 0, 0, scale, origin.x, origin.y)
  context.shadow_offset_x = 1.2 * scale
  context.shadow_offset_y = 2.6 * scale
  context.line_cap = :round
  context.line_join = :round
  Pen { context, reach: origin.x / scale }
}

// Draws with the origin moved to `place`. A `stretch` of -1 makes a mirror image.
pub fn Pen.at(
  self,
  place: Point,
  draw: fn(),
  angle: F64 = 0.0,
  size: F64 = 1.0,
  stretch: F64 = 1.0,
) {
  (across, down) = (size * angle.cos(), size * angle.sin())
  @context.save()
  @context.transform(across * stretch, down * stretch, -down, across, place.x, place.y)
  draw()
  @context.restore()
}

pub fn Pen.faded(self, opacity: F64, draw: fn()) {
  if opacity <= 0.0 { return }
  before = @context.global_alpha
  @context.global_alpha = before * opacity
  draw()
  @context.global_alpha = before
}

pub fn Pen.within(self, outline: Str, draw: fn()) {
  @context.save()
  @context.clip(path_of(outline))
  draw()
  @context.restore()
}

pub fn Pen.paste(self, cutout: [Piece]) {
  for piece in cutout {
    @context.shadow_color = if piece.casts_shadow { shadow } else { "transparent" }
    @lay(piece, piece.color)
  }
}

pub fn Pen.put(
  self,
  cutout: [Piece],
  place: Point,
  angle: F64 = 0.0,
  size: F64 = 1.0,
  stretch: F64 = 1.0,
) {
  @at(place, () => @paste(cutout), angle: angle, size: size, stretch: stretch)
}

// A cutout's shape in one color, with `margin` added all round.
pub fn Pen.silhouette(self, cutout: [Piece], color: Color, margin: F64 = 0.0) {
  css = color.css()
  @context.shadow_color = "transparent"
  for piece in cutout {
    if not piece.casts_shadow { continue }
    @lay(piece, css)
    if margin > 0.0 {
      @trace(piece.outline, css, (piece.width else 0.0) + 2.0 * margin)
    }
  }
}

// A straight strip with round ends.
pub fn Pen.bar(self, from: Point, to: Point, color: Color, width: F64) {
  @context.shadow_color = shadow
  @context.stroke_style = color.css()
  @context.line_width = width
  @context.begin_path()
  @context.move_to(from.x, from.y)
  @context.line_to(to.x, to.y)
  @context.stroke()
}

// Covers everything between two heights, however wide the window is.
pub fn Pen.band(self, top: F64, bottom: F64, color: Color) {
  @context.shadow_color = "transparent"
  @context.fill_style = color.css()
  @context.fill_rect(-@reach, top, 2.0 * @reach, bottom - top)
}

// Further above or below the middle of the stage than any window reaches.
pub const beyond = 20_000.0

fn Pen.lay(self, piece: Piece, color: Str) {
  if piece.width is some(width) { return @trace(piece.outline, color, width) }
  @context.fill_style = color
  @context.fill(path_of(piece.outline))
}

fn Pen.trace(self, outline: Str, color: Str, width: F64) {
  @context.stroke_style = color
  @context.line_width = width
  @context.stroke(path_of(outline))
}
