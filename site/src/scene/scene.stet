// Paints the whole bar, from the back to the front.
import browser
import ../guests { guest_of }
import ../rules/night { Night }
import ../rules/shop { Ware }
import ./layout { fit }
import ./motion { Motion }
import ./pen { Pen, at }
import ./pipes { draw_spout, draw_tubes }
import ./portrait { draw_guest, mood_of }
import ./rack { draw_rack }
import ./room { Bounds, draw_closed_sign, draw_counter, draw_wall }
import ./service { draw_service }
import ./typewriter { draw_typewriter }
import ./wares { draw_wares }

pub fn draw_scene(pen: Pen, width: F64, height: F64, night: Night, owned: [Ware], motion: Motion) {
  (plan, frame) = fit(width, height)
  (left, top) = frame.inward(0, 0)
  bounds = Bounds { left, top, width: width / frame.scale, height: height / frame.scale }
  pen.line_cap = :round
  pen.line_join = :round
  pen.text_align = :center
  pen.text_baseline = :middle

  at(pen, frame, () => {
    draw_wall(pen, plan, bounds)
    draw_tubes(pen, plan, night, motion)
    if guest_of(night) is some(guest) {
      at(pen, plan.guest, () => draw_guest(pen, guest, mood_of(night.seat), motion))
    } else {
      at(pen, plan.guest, () => draw_closed_sign(pen))
    }

    // On a narrow screen, a guest's ears would otherwise hide a gauge.
    at(pen, plan.rack, () => draw_rack(pen, night, motion))
    draw_counter(pen, plan, bounds)
    draw_wares(pen, plan, owned, motion)
    draw_spout(pen, plan)
    at(pen, plan.typewriter, () => draw_typewriter(pen, night, motion))
    at(pen, plan.glass, () => draw_service(pen, plan, night, motion))
  })
}
