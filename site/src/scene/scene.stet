// Paints the whole bar, from the back to the front.
import browser
import ../rules/night { Night }
import ./layout { fit }
import ./pen { Pen, at }
import ./room { Bounds, draw_counter, draw_wall }
import ./typewriter { draw_typewriter }

pub fn draw_scene(pen: Pen, width: F64, height: F64, night: Night) {
  (plan, frame) = fit(width, height)
  (left, top) = frame.inward(0, 0)
  bounds = Bounds { left, top, width: width / frame.scale, height: height / frame.scale }
  pen.line_cap = :round
  pen.line_join = :round
  pen.text_align = :center
  pen.text_baseline = :middle

  at(pen, frame, () => {
    draw_wall(pen, plan, bounds)
    draw_counter(pen, plan, bounds)
    at(pen, plan.typewriter, () => draw_typewriter(pen, night))
  })
}
