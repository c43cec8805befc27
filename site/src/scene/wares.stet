// What the shop has sold. Each is drawn up from the middle of its base.
import browser
import math { tau }
import ../colors { color_of }
import ../rules/plumbing { Ingredient }
import ../rules/shop { Ware }
import ./layout { Layout, Place }
import ./motion { Motion }
import ./pen { Pen, at, box, brass, dark_brass, disc, fill, ink, label, oval, paper, path, stroke }

const oak = "#a8683a"
const walnut = "#5a2c17"

pub fn draw_wares(pen: Pen, plan: Layout, owned: [Ware], motion: Motion) {
  for ware in owned {
    match ware {
      :cellar => at(pen, plan.cellar, () => draw_casks(pen))
      :gramophone => at(pen, plan.gramophone, () => draw_gramophone(pen, motion))
      :deed => at(pen, plan.deed, () => draw_deed(pen))
    }
  }
}

// Casks that have been brought up from the cellar lie end on, along a shelf.
fn draw_casks(pen: Pen) {
  box(pen, -94, -6, 188, 8, 2, dark_brass)
  for (x, ingredient) in [(-60.0, Ingredient.cherry), (0.0, :lime), (60.0, :violet)] {
    disc(pen, x, -35, 27, oak)
    stroke(pen, walnut, 5)
    for seam in [-13.0, 0.0, 13.0] { box(pen, x + seam - 0.5, -58, 1, 46, 0, walnut) }
    disc(pen, x, -43, 7, color_of(ingredient).css())
    box(pen, x - 7.0, -29, 14, 4, 2, brass)
    box(pen, x - 2.5, -29, 5, 14, 2, brass)
  }
}

fn draw_gramophone(pen: Pen, motion: Motion) {
  box(pen, -44, -38, 88, 34, 4, oak)
  stroke(pen, walnut, 3)
  box(pen, -49, -7, 98, 7, 2, walnut)
  disc(pen, 0, -22, 6, brass)
  oval(pen, -4, -42, 36, 5, "#0a0a0d")
  oval(pen, -4, -43, 10, 2, "#f04e62")

  path(pen, [(36, -40)])
  pen.quadratic_curve_to(48, -76, 22, -90)
  stroke(pen, dark_brass, 9)
  path(pen, [(28, -92)])
  pen.quadratic_curve_to(4, -108, -2, -158)
  pen.line_to(-46, -82)
  pen.quadratic_curve_to(-6, -94, 24, -83)
  fill(pen, brass)
  oval(pen, -24, -120, 22, 44, dark_brass, tilt: 0.52)
  stroke(pen, "#fff3c9", 3)
  oval(pen, -20, -117, 8, 17, walnut, tilt: 0.52)

  for (x, y, speed) in [(18.0, -152.0, 2.0), (38.0, -128.0, 2.7)] {
    at(pen, Place(x, y + 4.0 * motion.sway(speed)), () => {
      oval(pen, 0, 0, 6, 4.5, paper, tilt: -0.4)
      path(pen, [(5, -1), (5, -20), (12, -14)])
      stroke(pen, paper, 2)
    })
  }
}

// The deed is framed, and the keys hang from its corner.
fn draw_deed(pen: Pen) {
  box(pen, -40, -104, 80, 104, 3, paper)
  stroke(pen, brass, 7)
  label(pen, "Deed", 0, -82, 26, ink)
  for line in 0..3 { box(pen, -27, F64(-62 + 9 * line), 54, 2, 0, "#85735c") }
  disc(pen, -15, -21, 11, "#b3192f")
  at(pen, Place(20, -36, scale: 0.8), () => draw_keys(pen))
}

// These hang down from the top of their ring.
pub fn draw_keys(pen: Pen) {
  pen.begin_path()
  pen.arc(0, 12, 12, 0, tau)
  stroke(pen, dark_brass, 3.5)
  for angle in [-0.35, 0.35] {
    at(pen, Place(0, 20), () => {
      pen.rotate(angle)
      path(pen, [(0, 17), (0, 50), (9, 50), (0, 50), (0, 41), (7, 41)])
      pen.move_to(7, 10)
      pen.arc(0, 10, 7, 0, tau)
      stroke(pen, walnut, 7)
      stroke(pen, brass, 4)
    })
  }
}
