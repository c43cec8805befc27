// What a guest can ask for, and whether a glass is it.
import json { Json }
import ./bargain { below_topping, is_as_ordered, layers_in }
import ./glass { Glass }
import ./plumbing { Ingredient }

pub data Part { ingredient: Ingredient, count: Int where 1 <= it <= 8 }

// - layered: one layer for each part, in the order given, from the bottom up.
// - loose: the parts in any order, along with anything else.
// - plain: the parts in any order, shaken or not, and nothing else.
// - shaken: the parts all shaken together, and nothing else.
pub type Style = layered | loose | plain | shaken

// The topping is the top layer, however thick. The parts and the style describe the body, which is
// everything below the topping.
pub data Order { parts: List<Part>, style: Style, topping: Ingredient? = none }

pub Part is Json
pub Style is Json
pub Order is Json

pub fn Order.is_filled_by(self, glass: Glass) -> Bool {
  // Every right drink is accepted, and no other.
  claim result == is_as_ordered(self, glass)

  @has_topping(glass) and @has_ratio(glass) and @has_no_strays(glass) and @has_style(glass)
}

// A topping that has been shaken in isn't on top any more.
pub fn Order.has_topping(self, glass: Glass) -> Bool {
  topping = @topping else return true
  glass.shaken < glass.size() and glass.measures.last() == topping
}

// How many measures are below the topping.
pub fn Order.body_size(self, glass: Glass) -> Size {
  claim glass.shaken <= result <= glass.size()
  claim every at in result..glass.size() { @topping == glass.measures[at] }
  claim result == glass.shaken or @topping != glass.measures[result - 1]
  claim result == below_topping(glass.measures, glass.shaken, @topping)

  var size = glass.size()
  while size > glass.shaken and @topping == glass.measures[size - 1] { size -= 1 }
  size
}

pub fn Order.amount_in_body(self, glass: Glass, ingredient: Ingredient) -> Size {
  glass.measures[..@body_size(glass)].count(measure => measure == ingredient)
}

// Ratios are compared by multiplying across, so 4:2 is 2:1 and nothing is ever rounded.
pub fn Order.has_ratio(self, glass: Glass) -> Bool {
  @parts.all(part => {
    amount = @amount_in_body(glass, part.ingredient)
    amount > 0
      and @parts.all(
        other => amount * other.count == @amount_in_body(glass, other.ingredient) * part.count
      )
  })
}

pub fn Order.has_no_strays(self, glass: Glass) -> Bool { @stray_in(glass) is none }

// The lowest ingredient in the body that the guest won't have there.
pub fn Order.stray_in(self, glass: Glass) -> Ingredient? {
  if @style == :loose { return none }
  glass.measures[..@body_size(glass)].first_where(measure => not @has_part(measure))
}

pub fn Order.has_style(self, glass: Glass) -> Bool {
  match @style {
    :loose | :plain => true
    :shaken => glass.shaken > 0 and glass.shaken == @body_size(glass)
    :layered => glass.shaken == 0
      and bands(glass.measures[..@body_size(glass)]) == @parts.map(part => part.ingredient)
  }
}

pub fn Order.has_part(self, ingredient: Ingredient) -> Bool {
  @parts.any(part => part.ingredient == ingredient)
}

// The ingredient of each layer, from the bottom up.
fn bands(measures: [Ingredient]) -> List<Ingredient> {
  claim result == layers_in(measures)

  var found = List<Ingredient>()
  for at, measure in measures {
    invariant found == layers_in(measures[..at]) and found.last() == measures[..at].last()

    if found.last() != measure { found.push(measure) }
  }

  found
}
