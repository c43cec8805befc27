// Where each thing stands, on a wide screen and on a narrow one.

pub data Place { x: F64, y: F64, scale: F64 = 1.0 }

pub fn Place.new(x: F64, y: F64, scale: F64 = 1.0) -> Place { Place { x, y, scale } }

// Takes a point in a thing's own units to the units of what's around it.
pub fn Place.outward(self, x: F64, y: F64) -> (F64, F64) { (@x + x * @scale, @y + y * @scale) }

pub fn Place.inward(self, x: F64, y: F64) -> (F64, F64) { ((x - @x) / @scale, (y - @y) / @scale) }

// The rack and the typewriter are placed by their top left corners, the window by its center, and
// the rest by the middle of their bases.
pub data Layout {
  width: F64,
  height: F64,
  counter: F64,
  rack: Place,
  typewriter: Place,
  glass: Place,
  slide_to_guest: F64,
  guest: Place,
  window: Place?,
  cellar: Place,
  gramophone: Place,
  deed: Place,
}

const wide = Layout {
  width: 1010,
  height: 760,
  counter: 530,
  rack: Place(22, 40),
  typewriter: Place(22, 390),
  glass: Place(722, 728),
  slide_to_guest: 110,
  guest: Place(884, 530, scale: 1.15),
  window: Place(780, 138),
  cellar: Place(696, 364),
  gramophone: Place(955, 738, scale: 0.95),
  deed: Place(953, 140),
}

const narrow = Layout {
  width: 610,
  height: 610,
  counter: 334,
  rack: Place(8, 6, scale: 0.74),
  typewriter: Place(5, 258),
  glass: Place(543, 344, scale: 0.9),
  slide_to_guest: 0,
  guest: Place(76, 334, scale: 0.56),
  window: none,
  cellar: Place(372, 256, scale: 0.7),
  gramophone: Place(172, 331, scale: 0.66),
  deed: Place(582, 68, scale: 0.56),
}

// Picks the layout that suits a canvas, and centers it there as large as it will go.
pub fn fit(width: F64, height: F64) -> (Layout, Place) {
  layout = if width < 620.0 and width < 1.3 * height { narrow } else { wide }
  scale = min(width / layout.width, height / layout.height)
  (
    layout,
    Place(
      (width - layout.width * scale) / 2.0,
      (height - layout.height * scale) / 2.0,
      scale: scale,
    ),
  )
}
