// The six bottles, which hang upside down in a rack that's 600 units wide.
import browser
import ../colors { color_of }
import ../rules/night { Night, bottle_capacity }
import ../rules/plumbing { Ingredient }
import ./layout { Place }
import ./motion { Motion, is_under_way }
import ./pen {
  Pen, at, box, brass, dark_brass, disc, fill, glow, ink, label, paper, stroke, typewrite,
}

// The liquid stands on this line, and rises by `measure_height` for each measure.
const floor = 196.0
const measure_height = 8.0
pub const neck_y = 225.0
pub const outlet_y = 264.0

pub fn bottle_x(ingredient: Ingredient) -> F64 { F64(50 + 100 * Int(ingredient)) }

pub fn draw_rack(pen: Pen, night: Night, motion: Motion) {
  box(pen, -4, 140, 608, 7, 3, dark_brass)
  for ingredient in Ingredient.all {
    at(pen, Place(bottle_x(ingredient), 0), () => {
      draw_bottle(pen, ingredient, night.bottles.left(ingredient))
    })
  }

  for measure, ingredient in night.glass.measures {
    draw_bubbles(
      pen,
      bottle_x(ingredient),
      night.bottles.left(ingredient),
      motion.bubbling(measure),
    )
  }

  box(pen, -4, 0, 608, 30, 8, "#17181d")
  stroke(pen, brass, 2)
  for ingredient in Ingredient.all {
    label(pen, ingredient.name, bottle_x(ingredient), 15, 22, color_of(ingredient).css())
  }
}

fn draw_bottle(pen: Pen, ingredient: Ingredient, left: Size) {
  glow(pen, 0, 140, 100, color_of(ingredient), 0.25 * F64(left) / bottle_capacity)
  outline(pen)
  fill(pen, "#1e444ae0")
  pen.save()
  pen.clip()
  if left > 0 { draw_liquid(pen, ingredient, left) }
  box(pen, 25, 20, 14, 200, 0, "#0000001c")
  box(pen, -28, 42, 6, 124, 3, "#ffffff55")
  pen.restore()
  outline(pen)
  stroke(pen, "#d9f4f2aa", 2.5)

  for mark in 1..=bottle_capacity {
    length = if mark % 5 == 0 { 14.0 } else { 7.0 }
    box(pen, 30.0 - length, floor - F64(mark) * measure_height, length, 1.2, 0, "#0b1f2470")
  }

  draw_gauge(pen, left)
}

fn draw_liquid(pen: Pen, ingredient: Ingredient, left: Size) {
  surface = floor - F64(left) * measure_height
  box(pen, -40, surface, 80, 260, 0, color_of(ingredient).css())
  box(pen, -40, surface, 80, 2.5, 0, "#ffffff70")
}

fn draw_bubbles(pen: Pen, x: F64, left: Size, progress: F64) {
  if left == 0 or not is_under_way(progress) { return }
  y = floor + 6.0 - F64(left) * measure_height * progress
  wobble = 5.0 * (progress * 12.0).sin()
  disc(pen, x + wobble, y, 7, "#ffffff99")
  disc(pen, x - wobble, y + 16.0, 4, "#ffffff99")
}

fn outline(pen: Pen) {
  pen.begin_path()
  pen.move_to(-36, 26)
  pen.line_to(-36, 176)
  pen.bezier_curve_to(-36, 204, -11, 198, -11, 222)
  pen.line_to(-11, 236)
  pen.line_to(11, 236)
  pen.line_to(11, 222)
  pen.bezier_curve_to(11, 198, 36, 204, 36, 176)
  pen.line_to(36, 26)
}

fn draw_gauge(pen: Pen, left: Size) {
  box(pen, -8, 256, 16, 18, 3, dark_brass)
  disc(pen, 0, 246, 19, paper)
  stroke(pen, brass, 4)
  typewrite(pen, "{left}", 0, 248, 22, if left <= 3 { "#b3192f" } else { ink })
}
