// The tubes from the bottles to the typewriter, and the pipe from there to the glass.
import browser
import ../colors { color_of }
import ../rules/night { Night }
import ../rules/plumbing { Ingredient }
import ./drink { spout_y }
import ./layout { Layout }
import ./motion { Motion, is_under_way }
import ./pen { Pen, box, brass, dark_brass, disc, path, stroke }
import ./rack { bottle_x, outlet_y }

const tube_segments = 20

pub fn draw_tubes(pen: Pen, plan: Layout, night: Night, motion: Motion) {
  for ingredient in Ingredient.all {
    points = tube_points(plan, ingredient)
    path(pen, points)
    stroke(pen, "#d9f4f255", 10.0 * plan.rack.scale)
    if night.bottles.left(ingredient) > 0 {
      stroke(pen, color_of(ingredient).css(opacity: 0.85), 5.0 * plan.rack.scale)
    }
  }

  for measure, ingredient in night.glass.measures {
    if not is_under_way(motion.piping(measure)) { continue }
    step = (motion.piping(measure) * tube_segments).to_int_clamped(0, tube_segments)
    (x, y) = tube_points(plan, ingredient)[step]
    disc(pen, x, y, 10.0 * plan.rack.scale, color_of(ingredient).css())
  }
}

// A tube leaves its bottle straight down, and swings over to enter the typewriter straight down.
fn tube_points(plan: Layout, ingredient: Ingredient) -> List<(F64, F64)> {
  inlet = [130.0, 155.0, 180.0, 420.0, 445.0, 470.0][Int(ingredient)]
  (from_x, from_y) = plan.rack.outward(bottle_x(ingredient), outlet_y)
  (to_x, to_y) = plan.typewriter.outward(inlet, 108)
  List.filled_by(tube_segments + 1, step => {
    down = F64(step) / tube_segments
    across = down * down * (3.0 - 2.0 * down)
    (from_x + (to_x - from_x) * across, from_y + (to_y - from_y) * down)
  })
}

pub fn draw_spout(pen: Pen, plan: Layout) {
  (tip_x, tip_y) = plan.glass.outward(0, spout_y)
  (riser_x, top) = plan.glass.outward(-84, spout_y - 44.0)
  (start_x, start_y) = plan.typewriter.outward(400, 140)
  pen.begin_path()
  pen.move_to(start_x, start_y)
  pen.arc_to(riser_x, start_y, riser_x, top, 22)
  pen.arc_to(riser_x, top, tip_x, top, 26)
  pen.arc_to(tip_x, top, tip_x, tip_y, 26)
  stroke(pen, dark_brass, 14)
  stroke(pen, brass, 8)
  stroke(pen, "#fff3c9", 1.5)
  box(pen, riser_x - 10.0, top + 50.0, 20, 9, 3, dark_brass)
  box(pen, tip_x - 7.0, tip_y - 10.0, 14, 12, 2, dark_brass)
  box(pen, tip_x - 12.0, tip_y - 19.0, 24, 12, 3, brass)
}
