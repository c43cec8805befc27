// What a guest and the bartender can each count on from the judge in order.stet. Nothing here runs.
import ./glass { Glass }
import ./order { Order, Part }
import ./plumbing { Ingredient }

// What it takes to fill an order, as README.md says under "How an order is read". It calls none of
// the judge's code, and has to stay that way.
pub spec fn is_as_ordered(order: Order, glass: Glass) -> Bool {
  body = glass.measures[..below_topping(glass.measures, glass.shaken, order.topping)]
  is_topped = order.topping is none or body.size < glass.measures.size
  has_every_part = every part in order.parts { body.count(it => it == part.ingredient) > 0 }
  is_exact = every a in order.parts {
    every b in order.parts {
      body.count(it => it == a.ingredient) * b.count
        == body.count(it => it == b.ingredient) * a.count
    }
  }

  is_pure = every measure in body {
    any part in order.parts { part.ingredient == measure }
  }

  is_in_style = match order.style {
    :loose => true
    :plain => is_pure
    :shaken => is_pure and glass.shaken == body.size and body.size > 0
    :layered =>
      is_pure and glass.shaken == 0 and layers_in(body) == order.parts.map(part => part.ingredient)
  }

  is_topped and has_every_part and is_exact and is_in_style
}

// How many measures are left once the topping has been skimmed off, which stops at the blend.
pub spec fn below_topping(measures: [Ingredient], shaken: Size, topping: Ingredient?) -> Int {
  claim 0 <= result <= measures.size

  if measures.size <= shaken or topping != measures[measures.size - 1] { return measures.size }
  below_topping(measures[..measures.size - 1], shaken, topping)
}

// A measure begins a layer unless it lies on the same ingredient.
pub spec fn layers_in(measures: [Ingredient]) -> [Ingredient] {
  top = measures.last() else return []
  below = measures[..measures.size - 1]
  if below.last() == top { layers_in(below) } else { layers_in(below) + [top] }
}

// This is the guest's side of the bargain: nobody is ever satisfied by a drink that's nearly
// right.
pub proof fn only_the_exact_drink_will_do(order: Order, glass: Glass) {
  require order.is_filled_by(glass)

  spec body = glass.measures[..order.body_size(glass)]
  claim every part in order.parts { body.count(it => it == part.ingredient) > 0 }
  claim every a in order.parts {
    every b in order.parts {
      body.count(it => it == a.ingredient) * b.count
        == body.count(it => it == b.ingredient) * a.count
    }
  }

  claim order.style == :loose or every measure in body {
    any part in order.parts { part.ingredient == measure }
  }

  claim if order.style == :shaken { glass.shaken == body.size }
  claim if order.topping is some(topping) {
    body.size < glass.size() and glass.measures.last() == topping
  }
}

// A layered drink is never taken jumbled: each measure lies on its own kind, or on the part that
// was ordered just before it.
pub proof fn layers_come_in_order(order: Order, glass: Glass) {
  require order.style == :layered and order.is_filled_by(glass)

  spec body = glass.measures[..order.body_size(glass)]
  claim glass.shaken == 0
  claim every at in 1..body.size {
    body[at] == body[at - 1] or any part in 1..order.parts.size {
      order.parts[part - 1].ingredient == body[at - 1] and order.parts[part].ingredient == body[at]
    }
  }

  neighbors_are_layers(body)
}

proof fn neighbors_are_layers(measures: [Ingredient]) {
  claim layers_in(measures).last() == measures.last()
  claim every at in 1..measures.size {
    measures[at] == measures[at - 1] or any layer in 1..layers_in(measures).size {
      layers_in(measures)[layer - 1] == measures[at - 1]
        and layers_in(measures)[layer] == measures[at]
    }
  }

  if measures.size > 0 { neighbors_are_layers(measures[..measures.size - 1]) }
}

// Each part in turn, with `scale` measures to a part.
spec fn recipe(parts: [Part], scale: Size) -> [Ingredient] {
  last = parts.last() else return []
  recipe(parts[..parts.size - 1], scale) + run_of(last.ingredient, last.count * scale)
}

spec fn run_of(ingredient: Ingredient, size: Int) -> [Ingredient] {
  decreases max(size, 0)
  claim result.size == max(size, 0)
  claim every measure in result { measure == ingredient }

  if size <= 0 { [] } else { run_of(ingredient, size - 1) + [ingredient] }
}

spec fn are_different(parts: [Part]) -> Bool {
  every later in 0..parts.size {
    every earlier in 0..later { parts[earlier].ingredient != parts[later].ingredient }
  }
}

// This is the bartender's side: the judge never refuses the ticket's rows poured in turn, at any
// scale, and shaken only if that was asked for.
pub proof fn following_the_ticket_will_do(
  order: Order,
  glass: Glass,
  scale: Size,
  top: [Ingredient],
) {
  require order.parts.size > 0 and are_different(order.parts) and scale > 0
  require every part in order.parts { order.topping != part.ingredient }
  require top.is_empty() == (order.topping is none)
    and every measure in top { order.topping == measure }
  require glass.measures == recipe(order.parts, scale) + top
  require glass.shaken == if order.style == :shaken { recipe(order.parts, scale).size } else { 0 }
  claim order.is_filled_by(glass)

  recipe_has_its_parts(order.parts, scale)
  spec body = recipe(order.parts, scale)
  prove order.body_size(glass) == body.size
}

proof fn recipe_has_its_parts(parts: [Part], scale: Size) {
  require are_different(parts) and scale > 0
  claim every part in parts {
    recipe(parts, scale).count(it => it == part.ingredient) == part.count * scale
  }

  claim every measure in recipe(parts, scale) {
    any part in parts { part.ingredient == measure }
  }

  claim layers_in(recipe(parts, scale)) == parts.map(part => part.ingredient)
  claim recipe(parts, scale).last() == parts.last()?.ingredient

  if parts.last() is some(last) {
    recipe_has_its_parts(parts[..parts.size - 1], scale)
    a_run_is_one_layer(recipe(parts[..parts.size - 1], scale), last.ingredient, last.count * scale)
  }
}

proof fn a_run_is_one_layer(below: [Ingredient], ingredient: Ingredient, size: Int) {
  require size > 0 and below.last() != ingredient
  claim layers_in(below + run_of(ingredient, size)) == layers_in(below) + [ingredient]
  claim every other: Ingredient {
    run_of(ingredient, size).count(it => it == other) == if other == ingredient { size } else { 0 }
  }

  if size > 1 { a_run_is_one_layer(below, ingredient, size - 1) }
}
