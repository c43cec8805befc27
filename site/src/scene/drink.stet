// The glass and what's in it. The origin is the middle of its base.
import browser
import ../colors { blend, color_of }
import ../rules/glass { Glass, Layer }
import ../rules/plumbing { spell }
import ./pen { Pen, box, brass, disc, fill, ink, label, oval, path, shadow, stroke, typewrite }

pub const spout_y = -304.0
const floor = -18.0
pub const rim = -268.0
const measure_height = 29.0

pub fn draw_coaster(pen: Pen) {
  oval(pen, 0, 4, 76, 13, shadow)
  oval(pen, 0, 0, 70, 11, "#123a3f")
  stroke(pen, brass, 2)
}

// Only the lowest `level` measures show, and the latest shake is `blending` of the way through.
pub fn draw_glass(pen: Pen, glass: Glass, level: F64, blending: F64) {
  outline(pen)
  fill(pen, "#d9f4f22a")
  pen.save()
  path(pen, [(-58, rim), (-46, floor), (46, floor), (58, rim)])
  pen.clip()
  pen.begin_path()
  pen.rect(-62, height_of(level), 124, -rim)
  pen.clip()
  draw_layers(pen, glass, blending)
  pen.restore()

  box(pen, -46, floor, 92, 14, 3, "#d9f4f244")
  path(pen, [(52, rim + 22.0), (42, floor - 12.0)])
  stroke(pen, "#ffffff55", 4)
  outline(pen)
  stroke(pen, "#e8fbfacc", 3)
  oval(pen, 0, rim, 62, 6, "#ffffff14")
  stroke(pen, "#e8fbfacc", 2)
}

fn outline(pen: Pen) {
  pen.begin_path()
  pen.move_to(-62, rim)
  pen.arc_to(-49, 0, 0, 0, 10)
  pen.arc_to(49, 0, 62, rim, 10)
  pen.line_to(62, rim)
}

pub fn height_of(measures: F64) -> F64 { floor - measures * measure_height }

fn draw_layers(pen: Pen, glass: Glass, blending: F64) {
  for layer in glass.layers() {
    pen.save()
    if layer.is_shaken and blending < 1.0 {
      draw_before_shake(pen, glass)
      pen.global_alpha = blending
    }

    draw_layer(pen, glass, layer)
    pen.restore()
  }
}

// The blend fades in over the layers that it was made from.
fn draw_before_shake(pen: Pen, glass: Glass) {
  before = Glass.typed(glass.letters[..glass.shaken - 1])
  for layer in before.layers() { draw_layer(pen, before, layer) }
  draw_layer(pen, glass, Layer { from: glass.shaken - 1, to: glass.shaken })
}

fn draw_layer(pen: Pen, glass: Glass, layer: Layer) {
  (bottom, top) = (height_of(F64(layer.from)), height_of(F64(layer.to)))
  measures = glass.measures[layer.from..layer.to]
  box(pen, -62, top, 124, bottom - top + 0.5, 0, blend(measures).css())
  box(pen, -62, top, 124, 2, 0, "#ffffff66")
  label(pen, glass.name_of(layer), 10, (top + bottom) / 2.0, 16, ink)

  // Each measure keeps a bead of its own color, so that a blend can still be counted.
  for position in layer.from..layer.to {
    (x, y) = (-32.0 - F64(position) * 1.3, height_of(F64(position) + 0.5))
    disc(pen, x, y, 11, color_of(glass.measures[position]).css())
    stroke(pen, "#2a211c55", 1)
    typewrite(pen, spell([glass.letters[position]]), x, y + 1.5, 18, ink)
  }
}
