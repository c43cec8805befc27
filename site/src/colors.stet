// The colors of the drinks.
import ./rules/plumbing { Ingredient }

// Each channel runs from 0 to 255.
pub data Color { red: F64, green: F64, blue: F64 }

pub fn Color.new(red: F64, green: F64, blue: F64) -> Color { Color { red, green, blue } }

pub table color_of(ingredient: Ingredient) -> Color {
  :cherry => Color(240, 78, 98)
  :mango  => Color(255, 168, 46)
  :lime   => Color(150, 214, 64)
  :soda   => Color(92, 200, 240)
  :violet => Color(176, 132, 245)
  :cream  => Color(255, 238, 204)
}

pub fn Color.css(self, opacity: F64 = 1.0) -> Text { "rgb({@red} {@green} {@blue} / {opacity})" }

// The color that's this fraction of the way to the other.
pub fn Color.toward(self, other: Color, fraction: F64) -> Color {
  Color(
    @red + (other.red - @red) * fraction,
    @green + (other.green - @green) * fraction,
    @blue + (other.blue - @blue) * fraction,
  )
}

// Each measure has an equal say in the color of a blend.
pub fn blend(measures: [Ingredient]) -> Color {
  var color = Color(0, 0, 0)
  for at, measure in measures { color = color.toward(color_of(measure), 1.0 / F64(at + 1)) }
  color
}

expect blend([:cherry, :lime]) == Color(195, 146, 81)
