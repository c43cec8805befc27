// The ending, in which the landlady hands over the keys in front of all the regulars.
import browser
import ../colors { Color, color_of }
import ../guests { Guest }
import ../rules/plumbing { Ingredient }
import ./layout { Place }
import ./motion { Motion }
import ./pen { Pen, at, box, brass, disc, fill, fill_down, glow, label, path, stroke }
import ./portrait { draw_guest, draw_landlady }
import ./wares { draw_keys }

pub const party_width = 600
pub const party_height = 360
const counter = 290.0
const back_row = 4

// Where each regular stands, from the back row to the front.
const places = [
  Place(150, 232, scale: 0.42),
  Place(450, 232, scale: 0.42),
  Place(70, 232, scale: 0.42),
  Place(530, 232, scale: 0.42),
  Place(40, counter, scale: 0.42),
  Place(560, counter, scale: 0.42),
  Place(185, counter, scale: 0.46),
  Place(415, counter, scale: 0.46),
]

// `seconds` is how long the party has been going.
pub fn draw_party(pen: Pen, seconds: F64, is_still: Bool) {
  motion = Motion { now: seconds, is_still, seated_at: 0.0, served_at: 3.0 }
  pen.line_cap = :round
  pen.line_join = :round
  pen.text_align = :center
  pen.text_baseline = :middle

  box(pen, 0, 0, party_width, party_height, 0, "#16474b")
  fill_down(pen, 0, "#0d282e", counter, "#16474b")
  glow(pen, 300, 180, 260, Color(255, 205, 130), 0.35)
  draw_bunting(pen, motion)
  for turn, guest in Guest.all {
    if turn == back_row { draw_booth(pen) }
    arrival = Motion { ..motion, now: seconds - 0.12 * F64(turn) }
    at(pen, places[turn], () => draw_guest(pen, guest, :delighted, arrival))
  }

  at(pen, Place(300, counter, scale: 0.92), () => draw_landlady(pen, motion))
  box(pen, 0, counter, party_width, party_height, 0, "#7a3d24")
  fill_down(pen, counter, "#7a3d24", party_height, "#34170f")
  box(pen, 0, counter - 3.0, party_width, 6, 0, brass)
  draw_gift(pen, motion)
  if not is_still { draw_confetti(pen, seconds - 2.8) }
}

// The back row stands behind this.
fn draw_booth(pen: Pen) {
  for cushion in 0..10 {
    box(pen, F64(60 * cushion), 228, 60, 80, 8, "#5a2c17")
    stroke(pen, "#34170f", 2)
  }
}

fn draw_bunting(pen: Pen, motion: Motion) {
  for flag in 0..18 {
    x = F64(flag) * 34.0 - 6.0
    path(pen, [(x, 0), (x + 34.0, 0), (x + 17.0 + 2.0 * motion.sway(1.3), 34)])
    fill(pen, color_of(Ingredient.all[flag % 6]).css())
  }

  box(pen, 135, 10, 330, 42, 8, "#17181d")
  stroke(pen, brass, 3)
  label(pen, "Under new management", 300, 32, 24, brass)
}

// The keys come out of her paw and across the counter, growing as they near the player.
fn draw_gift(pen: Pen, motion: Motion) {
  given = motion.handing_over()
  path(pen, [(352, 246), (358.0 - 20.0 * given, 224.0 + 56.0 * given)])
  stroke(pen, "#5e1b3e", 26)
  disc(pen, 358.0 - 24.0 * given, 214.0 + 72.0 * given, 15, "#8b8f98")
  place = Place(358.0 - 58.0 * given, 212.0 + 26.0 * given, scale: 0.8 + 0.8 * given)
  at(pen, place, () => {
    glow(pen, 0, 36, 64, Color(255, 225, 150), 0.7 * given)
    pen.rotate(0.12 * motion.sway(3.0))
    draw_keys(pen)
  })
}

fn draw_confetti(pen: Pen, seconds: F64) {
  for scrap in 0..72 {
    fallen = seconds * F64(50 + scrap * 13 % 45) - F64(scrap * 47 % 380)
    if fallen < 0.0 { continue }
    x = F64(scrap * 83 % party_width) + 12.0 * (seconds * 2.0 + F64(scrap)).sin()
    at(pen, Place(x, fallen % 380.0 - 10.0), () => {
      pen.rotate(fallen / 20.0)
      box(pen, -4, -2, 8, 4, 1, color_of(Ingredient.all[scrap % 6]).css())
    })
  }
}
