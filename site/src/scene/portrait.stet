// A guest, from the counter up. The origin is where they meet the counter.
import browser
import math { pi }
import ../guests { Guest }
import ../rules/night { Seat }
import ./animals { draw_badger, draw_head, mirrored }
import ./layout { Place }
import ./motion { Motion, is_under_way }
import ./pen { Pen, at, box, disc, fill, ink, oval, paper, path, stroke }

pub type Mood = expectant | delighted | let_down

data Outfit { fur: Literal, coat: Literal, tie: Literal }

table outfit_of(guest: Guest) -> Outfit {
  :fox    => Outfit { fur: "#e8792f", coat: "#4b2a63", tie: "#96d640" }
  :rabbit => Outfit { fur: "#e6dccf", coat: "#c9577a", tie: "#4b2a63" }
  :owl    => Outfit { fur: "#9a7048", coat: "#5d6b36", tie: "#c73a4d" }
  :bear   => Outfit { fur: "#8a5733", coat: "#a8323e", tie: "#e0b35a" }
  :cat    => Outfit { fur: "#8d93a5", coat: "#23202b", tie: "#5cc8f0" }
  :frog   => Outfit { fur: "#72b84a", coat: "#22356e", tie: "#e0b35a" }
  :pig    => Outfit { fur: "#f5b5b5", coat: "#3a3540", tie: "#c73a4d" }
  :panda  => Outfit { fur: "#f4f0e6", coat: "#c98f2c", tie: "#2a211c" }
}

pub table mood_of(seat: Seat) -> Mood {
  :satisfied(_, _)       => :delighted
  :turned_down(_)        => :let_down
  :waiting(_) or :closed => :expectant
}

pub fn draw_guest(pen: Pen, guest: Guest, mood: Mood, motion: Motion) {
  outfit = outfit_of(guest)

  // The counter is drawn afterward, so a guest seems to climb up from behind it.
  pen.translate(0, 180.0 * (1.0 - motion.arriving()))
  pen.global_alpha = min(1.0, 3.0 * motion.arriving())
  draw_coat(pen, outfit)
  if mood == :delighted { draw_hearts(pen, motion.cheering()) }
  neck = if mood == :let_down { -140.0 } else { -148.0 }
  at(pen, Place(0, neck + 1.5 * motion.sway(1.7)), () => {
    pen.rotate(if mood == :delighted { 0.09 * motion.sway(4.0) } else { 0.02 * motion.sway(0.8) })
    draw_head(pen, guest, outfit.fur)
    eye = if guest == :frog { Place(34, -44, scale: 1.3) } else { Place(26, -6) }
    mirrored(pen, () => at(pen, eye, () => draw_eye(pen, guest, mood, motion)))
    mouth = if guest == :frog { Place(0, 8, scale: 1.8) } else { Place(0, 36) }
    if guest != :owl { at(pen, mouth, () => draw_mouth(pen, mood)) }
  })
}

pub fn draw_landlady(pen: Pen, motion: Motion) {
  outfit = Outfit { fur: "#8b8f98", coat: "#7a2450", tie: "#e0b35a" }
  draw_coat(pen, outfit)
  at(pen, Place(0, -148.0 + 1.5 * motion.sway(1.7)), () => {
    pen.rotate(0.04 * motion.sway(1.2))
    draw_badger(pen, outfit.fur)

    // Like the panda, she has dark fur round her eyes.
    mirrored(pen, () => at(pen, Place(26, -6), () => draw_eye(pen, :panda, :delighted, motion)))
    at(pen, Place(0, 36), () => draw_mouth(pen, :delighted))
  })
}

fn draw_hearts(pen: Pen, progress: F64) {
  if not is_under_way(progress) { return }
  for (x, rise) in [(-96.0, 130.0), (-40.0, 190.0), (30.0, 170.0), (84.0, 120.0)] {
    at(
      pen,
      Place(x * progress, -170.0 - rise * progress, scale: 1.5 * (progress * pi).sin()),
      () => {
        path(pen, [(0, 10)])
        pen.bezier_curve_to(-22, -6, -7, -18, 0, -6)
        pen.bezier_curve_to(7, -18, 22, -6, 0, 10)
        fill(pen, "#f04e62")
      },
    )
  }
}

fn draw_coat(pen: Pen, outfit: Outfit) {
  pen.begin_path()
  pen.round_rect(-84, -108, 168, 108, [64, 64, 0, 0])
  fill(pen, outfit.coat)
  path(pen, [(-32, -108), (32, -108), (0, -10)])
  fill(pen, paper)
  mirrored(pen, () => {
    path(pen, [(30, -104), (46, -70), (34, -64), (38, -54), (0, -8)])
    fill(pen, "#00000038")
    box(pen, 56, -48, 2.5, 48, 1, "#00000038")
    path(pen, [(0, -76), (22, -87), (22, -65)])
    fill(pen, outfit.tie)
  })

  disc(pen, 0, -76, 6, outfit.tie)
}

fn draw_eye(pen: Pen, guest: Guest, mood: Mood, motion: Motion) {
  if mood == :expectant {
    is_blinking = motion.sway(1.5) > 0.996
    if is_blinking { pen.scale(1, 0.15) }
    disc(pen, 0, 0, 11, "#ffffff")
    disc(pen, -1, 1, 7, ink)
    disc(pen, 1, -2, 2.5, "#ffffff")
    return
  }

  pen.begin_path()
  if mood == :delighted { pen.arc(0, 4, 9, pi, 0) } else { pen.arc(0, -2, 9, 0.3, pi - 0.3) }
  stroke(pen, if guest == :panda { paper } else { ink }, 3.5)
}

fn draw_mouth(pen: Pen, mood: Mood) {
  path(pen, [(-11, 0)])
  match mood {
    :expectant => pen.quadratic_curve_to(0, 7, 11, 0)
    :let_down => pen.quadratic_curve_to(0, -7, 11, 0)
    :delighted => {
      pen.bezier_curve_to(-9, 15, 9, 15, 11, 0)
      pen.close_path()
      fill(pen, "#b3394b")
    }
  }

  stroke(pen, ink, 2.5)
}
