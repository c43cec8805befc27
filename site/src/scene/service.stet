// The glass in motion, as it's filled, shaken, dumped or served.
import browser
import math { pi }
import ../colors { color_of }
import ../rules/glass { Glass }
import ../rules/night { Night }
import ./drink { draw_coaster, draw_glass, height_of, spout_y }
import ./layout { Layout, Place }
import ./motion { Motion, is_under_way }
import ./pen { Pen, at, disc, fill, paper, path, stroke }

pub fn draw_service(pen: Pen, plan: Layout, night: Night, motion: Motion) {
  served = if night.seat is :satisfied(_, _) { motion.serving() } else { 0.0 }
  draw_streams(pen, night.glass, motion)
  at(pen, Place(plan.slide_to_guest * served, 0), () => {
    draw_coaster(pen)
    blending = motion.blending(night.glass)
    jolt(pen, blending)
    if served > 0.0 { draw_umbrella(pen, served) }
    draw_glass(pen, night.glass, motion.level(night.glass), blending)
  })

  if is_under_way(motion.dumping()) { draw_dumped(pen, motion.dumped, motion.dumping()) }
}

fn draw_streams(pen: Pen, glass: Glass, motion: Motion) {
  surface = height_of(motion.level(glass))
  for measure, ingredient in glass.measures {
    landing = motion.landing(measure)
    if not is_under_way(landing) { continue }
    color = color_of(ingredient).css()
    swell = (landing * pi).sin()
    path(pen, [(0, spout_y + 4.0), (0, surface)])
    stroke(pen, color, 3.0 + 6.0 * swell)
    for spread in [-36.0, -16.0, 20.0, 34.0] {
      disc(pen, spread * landing, surface - swell * (60.0 - spread.abs()), 3.5, color)
    }
  }
}

// Lifts the glass, and rocks it about its middle.
fn jolt(pen: Pen, progress: F64) {
  vigor = (progress * pi).sin()
  pen.translate(0, -130.0 - 16.0 * vigor)
  pen.rotate(0.2 * vigor * (progress * 8.0 * pi).sin())
  pen.translate(0, 130)
}

fn draw_umbrella(pen: Pen, opened: F64) {
  path(pen, [(34, -22), (-68, -318)])
  stroke(pen, "#e8cf9a", 3)
  at(pen, Place(-68, -318), () => {
    pen.rotate(-0.33)
    for panel in -3..3 {
      left = F64(panel) * 16.0 * opened
      path(pen, [(0, 0), (left, 28), (left + 16.0 * opened, 28)])
      fill(pen, if panel % 2 == 0 { "#f04e62" } else { paper })
    }
  })
}

fn draw_dumped(pen: Pen, glass: Glass, progress: F64) {
  at(pen, Place(110.0 * progress, 30.0 * progress), () => {
    pen.global_alpha = 1.0 - progress
    pen.rotate(1.5 * progress)
    draw_glass(pen, glass, F64(glass.size()) * (1.0 - progress), 1.0)
  })
}
