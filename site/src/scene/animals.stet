// The guests' heads, each drawn around the middle of its face.
import browser
import ../guests { Guest }
import ./pen { Pen, box, brass, disc, fill, ink, oval, paper, path, stroke }

const pink = "#f0a3a8"

pub fn draw_head(pen: Pen, guest: Guest, fur: Str) {
  mirrored(pen, () => draw_ear(pen, guest, fur))
  oval(pen, 0, 0, 66, if guest == :frog { 50.0 } else { 58.0 }, fur)
  mirrored(pen, () => draw_markings(pen, guest))
  draw_nose(pen, guest)
  draw_finery(pen, guest)
}

// This is the landlady, in her spectacles and her best hat.
pub fn draw_badger(pen: Pen, fur: Str) {
  mirrored(pen, () => {
    disc(pen, 52, -40, 18, paper)
    disc(pen, 52, -40, 12, ink)
  })

  oval(pen, 0, 0, 66, 58, fur)
  oval(pen, 0, 2, 54, 56, paper)
  mirrored(pen, () => {
    oval(pen, 28, -16, 16, 38, ink, tilt: 0.25)
    disc(pen, 26, -5, 19, "#ffffff22")
    stroke(pen, brass, 3)
  })

  oval(pen, 0, 21, 11, 8, ink)
  box(pen, -30, -84, 60, 32, 14, "#7a2450")
  oval(pen, 0, -54, 56, 9, "#7a2450")
  for x in [-20.0, 0.0, 20.0] { disc(pen, x, -63, 8, pink) }
}

// Draws something on the right, and again on the left.
pub fn mirrored(pen: Pen, draw: fn()) {
  for _ in 0..2 {
    draw()
    pen.scale(-1, 1)
  }
}

fn draw_ear(pen: Pen, guest: Guest, fur: Str) {
  match guest {
    :fox => pointed_ear(pen, -104, fur, "#47261a")
    :cat => pointed_ear(pen, -86, fur, pink)
    :owl => pointed_ear(pen, -76, fur, "#6b4a2f")
    :pig => oval(pen, 54, -48, 16, 27, "#e58a92", tilt: 0.9)
    :panda => disc(pen, 48, -48, 23, ink)
    :frog => disc(pen, 34, -44, 25, fur)
    :bear => {
      disc(pen, 48, -48, 23, fur)
      disc(pen, 48, -48, 12, "#d9b38a")
    }
    :rabbit => {
      oval(pen, 28, -88, 17, 52, fur, tilt: 0.16)
      oval(pen, 28, -88, 8, 38, pink, tilt: 0.16)
    }
  }
}

fn pointed_ear(pen: Pen, tip: F64, fur: Str, lining: Str) {
  path(pen, [(10, -50), (60, tip), (64, -10)])
  fill(pen, fur)
  path(pen, [(26, -46), (54, tip + 16.0), (56, -24)])
  fill(pen, lining)
}

fn draw_markings(pen: Pen, guest: Guest) {
  match guest {
    :fox => {
      path(pen, [(-1, 22), (30, 8), (80, 4), (68, 18), (72, 24), (36, 52), (-1, 60)])
      fill(pen, paper)
    }
    :cat | :rabbit => {
      oval(pen, 10, 29, 19, 17, "#fffaf0")
      path(pen, [(84, 12), (36, 24), (84, 32)])
      stroke(pen, "#fffaf0", 1.5)
    }
    :owl => disc(pen, 27, -6, 29, paper)
    :bear => oval(pen, 0, 27, 29, 24, "#d9b38a")
    :panda => oval(pen, 28, -4, 18, 23, ink, tilt: -0.6)
    :frog | :pig => oval(pen, 46, 16, 11, 7, "#f06a7a66")
  }
}

fn draw_nose(pen: Pen, guest: Guest) {
  match guest {
    :fox | :bear | :panda => oval(pen, 0, 19, 10, 7, ink)
    :cat | :rabbit => oval(pen, 0, 18, 7, 5, "#e07784")
    :frog => mirrored(pen, () => disc(pen, 7, -10, 2, ink))
    :owl => {
      path(pen, [(-10, 12), (0, 5), (10, 12), (0, 36)])
      fill(pen, "#f0a52e")
    }
    :pig => {
      oval(pen, 0, 16, 22, 15, "#e58a92")
      mirrored(pen, () => oval(pen, 8, 16, 3.5, 6, "#8f3f4c"))
    }
  }
}

fn draw_finery(pen: Pen, guest: Guest) {
  match guest {
    :fox | :bear => {}
    :owl => mirrored(pen, () => {
      disc(pen, 25, -6, 23, "#ffffff22")
      stroke(pen, ink, 3)
    })
    :cat => {
      oval(pen, -36, -72, 8, 38, "#5cc8f0", tilt: -0.2)
      box(pen, -55, -42, 110, 11, 5, ink)
      disc(pen, -29, -37, 9, brass)
    }
    :rabbit => {
      for petal in 0..3 { oval(pen, 42, -44, 19, 6, "#b084f5", tilt: F64(petal)) }
      disc(pen, 42, -44, 6, brass)
    }
    :frog => {
      box(pen, -30, -92, 60, 24, 11, paper)
      box(pen, -24, -72, 48, 10, 4, "#1b2a55")
      disc(pen, 0, -80, 5, brass)
    }
    :pig => {
      box(pen, -29, -112, 58, 62, 5, ink)
      box(pen, -29, -70, 58, 12, 0, "#c73a4d")
      box(pen, -46, -58, 92, 9, 4, ink)
    }
    :panda => {
      oval(pen, -10, -56, 44, 16, "#c73a4d", tilt: -0.18)
      box(pen, -16, -79, 5, 12, 2, "#c73a4d")
    }
  }
}
