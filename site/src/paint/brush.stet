// Short ways to paint on a canvas. Shapes are written as SVG paths.
import browser
import math { tau }
import ./colors { ink }

// `density` is how many of the canvas's pixels there are to a unit.
pub data Brush { context: CanvasRenderingContext2D, density: F64 }

// Runs `paint` with the origin moved to (x, y), and then undoes any clip or fade that it set.
pub fn Brush.at(self, x: F64, y: F64, scale: F64 = 1.0, turn: F64 = 0.0, paint: fn()) {
  (cosine, sine) = (scale * turn.cos(), scale * turn.sin())
  @context.save()
  @context.transform(cosine, sine, -sine, cosine, x, y)
  paint()
  @context.restore()
}

pub fn Brush.fill(self, color: Str, shape: Str) {
  @context.fill_style = color
  @context.fill(Path2D(shape))
}

pub fn Brush.line(self, color: Str, width: F64, shape: Str) { @stroke(color, width, Path2D(shape)) }

pub fn Brush.stroke(self, color: Str, width: F64, path: Path2D) {
  @context.stroke_style = color
  @context.line_width = width
  @context.line_cap = :round
  @context.line_join = :round
  @context.stroke(path)
}

// A filled shape with an inked edge.
pub fn Brush.shape(self, color: Str, shape: Str) {
  @line(ink, 3.5, shape)
  @fill(color, shape)
}

// A thick line with an inked edge.
pub fn Brush.rod(self, color: Str, width: F64, shape: Str) {
  @line(ink, width + 3.5, shape)
  @line(color, width, shape)
}

pub fn Brush.oval(self, color: Str, x: F64, y: F64, half_width: F64, half_height: F64) {
  @context.fill_style = color
  @context.begin_path()
  @context.ellipse(x, y, half_width, half_height, 0, 0, tau)
  @context.fill()
}

pub fn Brush.dot(self, color: Str, x: F64, y: F64, radius: F64) {
  @oval(color, x, y, radius, radius)
}

pub fn Brush.block(self, color: Str, x: F64, y: F64, width: F64, height: F64) {
  @context.fill_style = color
  @context.fill_rect(x, y, width, height)
}

pub fn Brush.clip(self, shape: Str) { @context.clip(Path2D(shape)) }

pub fn Brush.fade(self, opacity: F64) { @context.global_alpha = opacity.clamp(0.0, 1.0) }

pub fn rectangle(x: F64, y: F64, width: F64, height: F64) -> Text {
  "M{x} {y} h{width} v{height} h{-width} Z"
}

pub fn circle(x: F64, y: F64, radius: F64) -> Text {
  half = "a{radius} {radius} 0 1 1"
  "M{x - radius} {y} {half} {2.0 * radius} 0 {half} {-2.0 * radius} 0 Z"
}
