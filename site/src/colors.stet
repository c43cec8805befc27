// The colors of the drinks.
import ./rules/plumbing { Ingredient }

// Each channel runs from 0 to 255.
pub data Color { red: F64, green: F64, blue: F64 }

pub fn Color.new(red: F64, green: F64, blue: F64) -> Color { Color { red, green, blue } }

pub table color_of(ingredient: Ingredient) -> Color {
  :cherry => Color(240, 78, 98)
  :mango  => Color(255, 168, 46)
  :lime   => Color(150, 214, 64)
  :soda   => Color(92, 200, 240)
  :violet => Color(176, 132, 245)
  :cream  => Color(255, 238, 204)
}

pub fn Color.css(self, opacity: F64 = 1.0) -> Text { "rgb({@red} {@green} {@blue} / {opacity})" }

// The color that's this fraction of the way to the other.
pub fn Color.toward(self, other: Color, fraction: F64) -> Color {
  Color(
    @red + (other.red - @red) * fraction,
    @green + (other.green - @green) * fraction,
    @blue + (other.blue - @blue) * fraction,
  )
}

// Colored liquids filter the light in turn, so a blend is their geometric mean. A plain average
// would look gray.
pub fn blend(measures: [Ingredient]) -> Color {
  share = 1.0 / F64(measures.size)
  var mixed = Color(1, 1, 1)
  for color in measures.map(color_of) {
    mixed.red *= color.red.pow(share)
    mixed.green *= color.green.pow(share)
    mixed.blue *= color.blue.pow(share)
  }

  mixed
}

expect blend([:cherry, :lime]).red.is_near((240.0 * 150.0).sqrt(), 0.001)
