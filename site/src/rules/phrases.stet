// Puts orders into words.
import ./order { Order, Part }

const numbers = ["no", "one", "two", "three", "four", "five", "six", "seven", "eight"]

// As in "two parts lime to one part soda, with cherry on top".
pub fn order_phrase(order: Order) -> Text {
  style = match order.style {
    :layered => ", layered in that order"
    :loose => ", plus anything you like"
    :plain => ""
    :shaken => ", shaken"
  }

  topping = order.topping.map(top => ", with {top.name} on top") else ""
  "{parts_phrase(order.parts)}{style}{topping}"
}

fn parts_phrase(parts: [Part]) -> Text {
  if parts is [only] { return "some {only.ingredient.name}" }
  if parts.all(part => part.count == 1) {
    return "equal parts {and_list(parts.map(part => "{part.ingredient.name}"))}"
  }

  each_part = parts.map(part => {
    "{numbers[part.count]} {if part.count == 1 { "part" } else { "parts" }} {part.ingredient.name}"
  })

  if parts.size == 2 { each_part.join(" to ") } else { and_list(each_part) }
}

fn and_list(items: [Text]) -> Text {
  "{items[..items.size - 1].join(", ")} and {items[items.size - 1]}"
}
