// The colors of the drinks.
import ./rules/plumbing { Ingredient }

// Each channel runs from 0 to 255.
pub data Color { red: F64, green: F64, blue: F64 }

pub fn Color.new(red: F64, green: F64, blue: F64) -> Color { Color { red, green, blue } }

pub table color_of(ingredient: Ingredient) -> Color {
  :cherry => Color(240, 78, 98)
  :mango  => Color(255, 168, 46)
  :lime   => Color(150, 214, 64)
  :soda   => Color(92, 200, 240)
  :violet => Color(176, 132, 245)
  :cream  => Color(255, 238, 204)
}
