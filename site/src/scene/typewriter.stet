// The typewriter, which is 600 units wide and 340 high.
import browser
import math { pi }
import ../colors { color_of }
import ../rules/night { Night }
import ../rules/plumbing { Ingredient, Letter, bottle_for, spell }
import ./keyboard { Keycap, key_size, keycaps }
import ./layout { Place }
import ./motion { Motion }
import ./pen {
  Pen, at, box, brass, dark_brass, disc, fill, fill_down, ink, label, oval, paper, path, shadow,
  steel, stroke, typewrite,
}

const letter_width = 21.0

pub fn draw_typewriter(pen: Pen, night: Night, motion: Motion) {
  oval(pen, 300, 338, 318, 14, shadow)
  shift = (4.0 - motion.level(night.glass)) * letter_width / 2.0
  at(pen, Place(300.0 + shift, 0), () => draw_carriage(pen, night))
  draw_body(pen)

  depth = 1.0 - motion.key_rising()
  for cap in keycaps {
    is_struck = motion.struck == cap.key and depth > 0.0
    y = if is_struck { cap.y + 8.0 * depth } else { cap.y }
    at(pen, Place(cap.x, y), () => draw_key(pen, cap, night))
    if is_struck and cap.key is :letter(_) { draw_hammer(pen, cap, depth) }
  }
}

fn draw_hammer(pen: Pen, cap: Keycap, raised: F64) {
  foot = 300.0 + (cap.x - 300.0) / 5.0
  (x, y) = (foot + (300.0 - foot) * raised, 124.0 - 66.0 * raised)
  path(pen, [(foot, 130), (x, y)])
  stroke(pen, steel, 4)
  box(pen, x - 5.0, y - 12.0, 10, 16, 2, "#6d777a")
}

fn draw_carriage(pen: Pen, night: Night) {
  box(pen, -196, 86, 392, 8, 2, steel)
  box(pen, -176, 74, 352, 34, 8, ink)
  fill_down(pen, 74, "#4a4a50", 104, "#0c0c0e")
  for x in [-206.0, 188.0] { box(pen, x, 72, 18, 36, 6, brass) }
  path(pen, [(-182, 84), (-188, 58), (-216, 48)])
  stroke(pen, steel, 5)

  box(pen, -108, 0, 216, 104, 3, paper)
  fill_down(pen, 66, paper, 104, "#b5a688")
  label(pen, "~ one glass of ~", 0, 16, 13, "#85735c")
  for position in 0..8 {
    x = (F64(position) - 3.5) * letter_width
    if night.glass.letters.get(position) is some(letter) {
      typewrite(pen, spell([letter]), x, 47, 32, ink)
      box(pen, x - 9.0, 62, 18, 5, 2, color_of(bottle_for(letter)).css())
      stroke(pen, "#2a211c66", 0.8)
    } else {
      box(pen, x - 8.0, 64, 16, 1.5, 0, "#b5a688")
    }
  }
}

fn draw_body(pen: Pen) {
  pen.begin_path()
  pen.move_to(96, 100)
  pen.arc_to(556, 100, 590, 190, 36)
  pen.arc_to(584, 164, 600, 338, 40)
  pen.arc_to(600, 338, 0, 338, 22)
  pen.arc_to(0, 338, 16, 164, 22)
  pen.arc_to(16, 164, 44, 100, 40)
  pen.arc_to(44, 100, 96, 100, 36)
  pen.close_path()
  fill_down(pen, 100, "#3c3f47", 190, "#17181d")
  stroke(pen, dark_brass, 2.5)
  box(pen, 22, 165, 556, 166, 18, "#0a0a0d")

  // The keys' well reaches up into the hood, to make room for the spoon's.
  box(pen, 431, 113, 116, 90, 26, "#0a0a0d")
  label(pen, "Pour & Sons", 136, 124, 21, brass)
  label(pen, "Model No. 6", 136, 147, 15, brass)
  draw_type_basket(pen)
}

fn draw_type_basket(pen: Pen) {
  pen.begin_path()
  pen.ellipse(300, 100, 84, 54, 0, 0, pi)
  fill(pen, "#08080a")
  stroke(pen, dark_brass, 2.5)
  for bar in 0..26 {
    angle = pi * (F64(bar) + 1.5) / 28.0
    path(pen, [
      (300.0 + 26.0 * angle.cos(), 100.0 + 16.0 * angle.sin()),
      (300.0 + 76.0 * angle.cos(), 100.0 + 47.0 * angle.sin()),
    ])
    stroke(pen, "#8b9598", 1.6)
  }

  disc(pen, 300, 100, 8, brass)
}

fn draw_key(pen: Pen, cap: Keycap, night: Night) {
  (left, radius) = (-cap.width / 2.0, key_size / 2.0)
  box(pen, left, 4.0 - radius, cap.width, key_size, radius, "#4a3a1a")
  box(pen, left, -radius, cap.width, key_size, radius, dark_brass)
  box(pen, left + 2.0, 2.0 - radius, cap.width - 4.0, key_size - 4.0, radius, "#1d1e24")
  match cap.key {
    :letter(letter) => draw_letter(pen, letter, night)
    :spoon => typewrite(pen, "spoon", 0, 1, 20, brass)
    :dump => typewrite(pen, "dump", 0, 1, 20, brass)
    :carriage_return =>
      typewrite(pen, if night.seat is :waiting(_) { "serve" } else { "next" }, 0, 1, 20, brass)
  }
}

// A key is lit if the order names its bottle, and gray if that's empty.
fn draw_letter(pen: Pen, letter: Letter, night: Night) {
  ingredient = bottle_for(letter)
  var color = color_of(ingredient).css()
  if night.bottles.left(ingredient) == 0 {
    color = "#55575f"
  } else if is_called_for(ingredient, night) {
    disc(pen, 0, 0, 20, color)
    oval(pen, 0, -12, 11, 5, "#ffffff40")
    color = ink
  }

  typewrite(pen, spell([letter]), 0, 2, 27, color)
}

fn is_called_for(ingredient: Ingredient, night: Night) -> Bool {
  :waiting(wanted) = night.seat else return true
  wanted.order.has_part(ingredient) or wanted.order.topping == ingredient
}
