// Shorthand for the shapes that the scene is made of.
import browser
import math { tau }
import ../colors { Color }
import ./layout { Place }

pub type Pen = CanvasRenderingContext2D

pub const brass = "#e0b35a"
pub const dark_brass = "#94702c"
pub const steel = "#c9d2d4"
pub const ink = "#2a211c"
pub const paper = "#f8efdb"
pub const shadow = "#00000045"

const serif = `Georgia, "Liberation Serif", serif`
const typed = `"Courier New", "Liberation Mono", monospace`

// Draws with the origin at `place`, and then puts the pen back as it was.
pub fn at(pen: Pen, place: Place, draw: fn()) {
  pen.save()
  pen.translate(place.x, place.y)
  pen.scale(place.scale, place.scale)
  draw()
  pen.restore()
}

pub fn fill(pen: Pen, color: Str) {
  pen.fill_style = color
  pen.fill()
}

pub fn stroke(pen: Pen, color: Str, width: F64) {
  pen.stroke_style = color
  pen.line_width = width
  pen.stroke()
}

pub fn box(pen: Pen, x: F64, y: F64, width: F64, height: F64, radius: F64, color: Str) {
  pen.begin_path()
  pen.round_rect(x, y, width, height, [radius])
  fill(pen, color)
}

pub fn oval(pen: Pen, x: F64, y: F64, radius_x: F64, radius_y: F64, color: Str, tilt: F64 = 0.0) {
  pen.begin_path()
  pen.ellipse(x, y, radius_x, radius_y, tilt, 0, tau)
  fill(pen, color)
}

pub fn disc(pen: Pen, x: F64, y: F64, radius: F64, color: Str) {
  oval(pen, x, y, radius, radius, color)
}

// Starts a path through these points, for `fill` or `stroke` to finish.
pub fn path(pen: Pen, points: [(F64, F64)]) {
  pen.begin_path()
  for (x, y) in points { pen.line_to(x, y) }
}

// Fills the current path with a fade from one height to another.
pub fn fill_down(pen: Pen, top: F64, top_color: Str, bottom: F64, bottom_color: Str) {
  fade = pen.create_linear_gradient(0, top, 0, bottom)
  fade.add_color_stop(0, top_color)
  fade.add_color_stop(1, bottom_color)
  pen.fill_style = fade
  pen.fill()
}

pub fn glow(pen: Pen, x: F64, y: F64, radius: F64, color: Color, strength: F64) {
  light = pen.create_radial_gradient(x, y, 0, x, y, radius)
  light.add_color_stop(0, color.css(opacity: strength))
  light.add_color_stop(1, color.css(opacity: 0.0))
  pen.fill_style = light
  pen.fill_rect(x - radius, y - radius, 2.0 * radius, 2.0 * radius)
}

// These two center their text on the point.
pub fn label(pen: Pen, text: Str, x: F64, y: F64, size: Int, color: Str) {
  pen.font = "italic bold {size}px {serif}"
  pen.fill_style = color
  pen.fill_text(text, x, y)
}

pub fn typewrite(pen: Pen, text: Str, x: F64, y: F64, size: Int, color: Str) {
  pen.font = "bold {size}px {typed}"
  pen.fill_style = color
  pen.fill_text(text.upper_ascii(), x, y)
}
