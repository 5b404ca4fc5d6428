// Pictures that are painted once and then copied, since a frame has hundreds of sheep.
import browser
import ./brush { Brush }

// The part of the plane that a picture covers.
pub data Bounds { left: F64, top: F64, width: F64, height: F64 }

pub fn centered(width: F64, height: F64) -> Bounds {
  Bounds { left: -width / 2.0, top: -height / 2.0, width, height }
}

var pictures = Map<Text, HTMLCanvasElement>()
var painted_density = 0.0

pub fn forget_stamps() { @pictures = Map() }

// Draws the picture called `name`, which has to say everything that `paint` depends on.
pub fn stamp(brush: Brush, name: Str, bounds: Bounds, paint: fn(Brush)) {
  picture = picture_of(brush, name, bounds, paint)
  brush.context.draw_image(picture, bounds.left, bounds.top, bounds.width, bounds.height)
}

// The picture that `stamp` would draw, for a caller that has many copies to make.
pub fn picture_of(brush: Brush, name: Str, bounds: Bounds, paint: fn(Brush)) -> HTMLCanvasElement {
  if brush.density != @painted_density {
    forget_stamps()
    @painted_density = brush.density
  }

  if not @pictures.has(name) { @pictures[name] = new_picture(brush.density, bounds, paint) }
  @pictures[name]
}

fn new_picture(density: F64, bounds: Bounds, paint: fn(Brush)) -> HTMLCanvasElement {
  (across, down) = ((bounds.width * density).ceil(), (bounds.height * density).ceil())
  canvas = document.create_element("canvas")
  canvas.width = across
  canvas.height = down
  context = canvas.get_context("2d") else panic("a new canvas has a 2D context")
  context.scale(across / bounds.width, down / bounds.height)
  context.translate(-bounds.left, -bounds.top)
  paint(Brush { context, density })
  canvas
}
