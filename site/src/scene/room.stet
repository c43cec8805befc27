// The wall, the window and the counter.
import browser
import math { pi }
import ../colors { Color }
import ./layout { Layout }
import ./pen { Pen, at, box, brass, dark_brass, disc, fill_down, glow, label, path, stroke }

// The part of the scene that the canvas shows, which reaches past the layout's edges.
pub data Bounds { left: F64, top: F64, width: F64, height: F64 }

const lamplight = Color(255, 205, 130)
const fan_radius = 48

pub fn draw_wall(pen: Pen, layout: Layout, bounds: Bounds) {
  pen.begin_path()
  pen.rect(bounds.left, bounds.top, bounds.width, bounds.height)
  fill_down(pen, 0, "#0d282e", layout.counter, "#16474b")
  draw_wallpaper(pen, bounds, layout.counter)
  glow(pen, layout.guest.x - 60.0, layout.counter - 110.0, 340, lamplight, 0.22)
  if layout.window is some(place) { at(pen, place, () => draw_window(pen)) }
}

fn draw_wallpaper(pen: Pen, bounds: Bounds, counter: F64) {
  rows = ((counter - bounds.top) / fan_radius).to_int_clamped(0, 60)
  columns = (bounds.width / (2 * fan_radius)).to_int_clamped(0, 60)
  pen.begin_path()
  for row in 0..=rows {
    for column in 0..=columns + 1 {
      x = bounds.left + F64((2 * column + row % 2) * fan_radius)
      y = counter - F64(row * fan_radius)
      pen.move_to(x - fan_radius, y)
      pen.arc(x, y, fan_radius, pi, 0)
      for (across, up) in [(-0.5, 0.87), (0.0, 1.0), (0.5, 0.87)] {
        pen.move_to(x, y + fan_radius)
        pen.line_to(x + across * fan_radius, y - up * fan_radius)
      }
    }
  }

  stroke(pen, "#e0b35a14", 1)
}

fn draw_window(pen: Pen) {
  pen.save()
  disc(pen, 0, 0, 104, dark_brass)
  stroke(pen, dark_brass, 16)
  stroke(pen, brass, 8)
  fill_down(pen, -100, "#141a45", 90, "#a4537a")
  pen.clip()
  for star in 0..16 {
    disc(pen, F64(star * 53 % 190 - 95), F64(star * 37 % 95 - 95), 1.1, "#ffffffb0")
  }

  glow(pen, -36, -44, 60, lamplight, 0.45)
  disc(pen, -36, -44, 21, "#fff1cf")
  for tower, roof in [38, 14, 46, 26, -22, 20, 2] { draw_tower(pen, tower, roof) }
  pen.restore()
}

fn draw_tower(pen: Pen, tower: Int, roof: Int) {
  left = F64(tower * 30 - 105)
  box(pen, left, F64(roof), 29, 130, 0, "#10152e")
  box(pen, left + 8.0, F64(roof - 8), 13, 9, 0, "#10152e")
  for pane in 0..27 {
    if (pane * 7 + tower * 3) % 5 > 1 { continue }
    box(pen, left + F64(5 + pane % 3 * 8), F64(roof + 8 + pane / 3 * 12), 3, 5, 0, "#ffd98a")
  }
}

// This stands on the counter in the guest's place.
pub fn draw_closed_sign(pen: Pen) {
  path(pen, [(-48, 0), (-34, -60), (34, -60), (48, 0)])
  stroke(pen, dark_brass, 6)
  box(pen, -78, -112, 156, 72, 10, "#17181d")
  stroke(pen, brass, 3)
  glow(pen, 0, -76, 130, Color(240, 78, 98), 0.35)
  label(pen, "Closed", 0, -75, 42, "#ffc2ca")
}

pub fn draw_counter(pen: Pen, layout: Layout, bounds: Bounds) {
  top = layout.counter
  right = bounds.left + bounds.width
  pen.begin_path()
  pen.rect(bounds.left, top, bounds.width, bounds.height)
  fill_down(pen, top, "#7a3d24", layout.height + 60.0, "#34170f")
  for grain in 1..12 {
    y = top + F64(grain * (14 + grain))
    path(pen, [(bounds.left, y), (right, y + F64(grain % 3 * 4 - 4))])
    stroke(pen, "#0000001c", 1.5)
  }

  glow(pen, layout.glass.x + 60.0, layout.glass.y - 90.0, 240, lamplight, 0.14)
  box(pen, bounds.left, top - 3.0, bounds.width, 8, 0, dark_brass)
  box(pen, bounds.left, top - 3.0, bounds.width, 3, 0, brass)
}
