// The glass in motion, as it's filled, shaken, spooned from, dumped or served.
import browser
import math { pi }
import ../colors { color_of }
import ../rules/glass { Glass }
import ../rules/night { Night }
import ../rules/plumbing { bottle_for, spell }
import ./drink { draw_coaster, draw_glass, height_of, rim, spout_y }
import ./layout { Layout, Place }
import ./motion { Motion, Spoonful, is_under_way }
import ./pen { Pen, at, disc, fill, ink, paper, path, steel, stroke, typewrite }

pub fn draw_service(pen: Pen, plan: Layout, night: Night, motion: Motion) {
  served = if night.seat is :satisfied(_, _) { motion.serving() } else { 0.0 }
  draw_streams(pen, night.glass, motion)
  at(pen, Place(plan.slide_to_guest * served, 0), () => {
    draw_coaster(pen)
    blending = motion.blending(night.glass)
    jolt(pen, blending)
    if served > 0.0 { draw_umbrella(pen, served) }
    draw_glass(pen, night.glass, motion.level(night.glass), blending)
  })

  for measure, taken in reverse motion.spoonfuls {
    if taken is some(spoonful) { draw_spoonful(pen, spoonful, measure, motion) }
  }

  if is_under_way(motion.dumping()) { draw_dumped(pen, motion.dumped, motion.dumping()) }
}

fn draw_streams(pen: Pen, glass: Glass, motion: Motion) {
  surface = height_of(motion.level(glass))
  for measure, ingredient in glass.measures {
    landing = motion.landing(measure)
    if not is_under_way(landing) { continue }
    color = color_of(ingredient).css()
    swell = (landing * pi).sin()
    path(pen, [(0, spout_y + 4.0), (0, surface)])
    stroke(pen, color, 3.0 + 6.0 * swell)
    for spread in [-36.0, -16.0, 20.0, 34.0] {
      disc(pen, spread * landing, surface - swell * (60.0 - spread.abs()), 3.5, color)
    }
  }
}

// Lifts the glass, and rocks it about its middle.
fn jolt(pen: Pen, progress: F64) {
  vigor = (progress * pi).sin()
  pen.translate(0, -130.0 - 16.0 * vigor)
  pen.rotate(0.2 * vigor * (progress * 8.0 * pi).sin())
  pen.translate(0, 130)
}

fn draw_umbrella(pen: Pen, opened: F64) {
  path(pen, [(34, -22), (-68, -318)])
  stroke(pen, "#e8cf9a", 3)
  at(pen, Place(-68, -318), () => {
    pen.rotate(-0.33)
    for panel in -3..3 {
      left = F64(panel) * 16.0 * opened
      path(pen, [(0, 0), (left, 28), (left + 16.0 * opened, 28)])
      fill(pen, if panel % 2 == 0 { "#f04e62" } else { paper })
    }
  })
}

// The measure goes over the side that's away from the bottles.
fn draw_spoonful(pen: Pen, spoonful: Spoonful, measure: Size, motion: Motion) {
  (lifted, flung) = (motion.lifting(spoonful), motion.flinging(spoonful))
  if flung == 1.0 { return }
  start = height_of(F64(measure) + 0.5)
  at(pen, Place(34.0 * lifted, start + (rim - 26.0 - start) * lifted), () => {
    pen.global_alpha = 1.0 - flung * flung * flung
    at(pen, Place(80.0 * flung, 200.0 * flung * flung - 90.0 * flung), () => {
      disc(pen, 0, 0, 19, color_of(bottle_for(spoonful.letter)).css())
      typewrite(pen, spell([spoonful.letter]), 0, 0, 24, ink)
    })

    pen.global_alpha = 1.0 - flung
    pen.rotate(0.9 * flung)
    path(pen, [(-22, 13), (-32, -8), (-36, -110)])
    stroke(pen, steel, 5)
    pen.begin_path()
    pen.ellipse(0, 10, 25, 15, 0, 0, pi)
    fill(pen, steel)
  })
}

fn draw_dumped(pen: Pen, glass: Glass, progress: F64) {
  at(pen, Place(110.0 * progress, 30.0 * progress), () => {
    pen.global_alpha = 1.0 - progress
    pen.rotate(1.5 * progress)
    draw_glass(pen, glass, F64(glass.size()) * (1.0 - progress), 1.0)
  })
}
