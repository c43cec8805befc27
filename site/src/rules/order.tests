import ./plumbing { letters_of }
import ./word_list

fn order_of(style: Style, parts: [(Int, Ingredient)], topping: Ingredient? = none) -> Order {
  Order { parts: parts.map(((count, ingredient)) => Part { ingredient, count }), style, topping }
}

// Which of these words fill the order.
fn taken(order: Order, words: Str) -> Text {
  words.words().list().filter(word => order.is_filled_by(Glass.spelling(word))).join(" ")
}

test "two parts lime to one part soda, with cherry on top" {
  order = order_of(:plain, [(2, :lime), (1, :soda)], topping: :cherry)
  expect taken(order, "cuts tugs cut gust huts tufts cutes scuts") == "cuts tugs"
}

test "a ratio can be scaled up, but not rounded" {
  order = order_of(:plain, [(2, :mango), (1, :cherry)])
  expect taken(order, "ear erased dresses dear saw dressed red") == "ear erased"
}

test "a topping can be of any thickness, but can't be shaken in" {
  order = order_of(:plain, [(1, :lime), (1, :mango)], topping: :cherry)
  expect taken(order, "tea teas fess eat") == "tea teas"
}

test "a loose order lets anything else in" {
  order = order_of(:loose, [(1, :lime), (1, :cream)])
  expect taken(order, "got goat toe stone cocktail sea") == "toe stone"
}

test "a layered order needs its layers in order, and unshaken" {
  order = order_of(:layered, [(1, :soda), (2, :mango)])
  expect taken(order, "bed her bee rub reb herd") == "bed her"
  expect taken(order_of(:layered, [(1, :violet), (1, :cherry)]), "mama") == ""
}

test "a shaken order needs the whole body shaken" {
  parts: List<(Int, Ingredient)> = [(1, :soda), (2, :mango)]
  expect taken(order_of(:shaken, parts), "bee bed eeb") == "bee"
  expect taken(order_of(:shaken, parts, topping: :lime), "beef beefy bee bert") == "beef beefy"
}

test "a topping on a blend isn't counted with the same ingredient in the blend" {
  order = order_of(:shaken, [(1, :soda), (2, :mango)], topping: :mango)
  expect taken(order, "beer bee herd") == "beer"
}

test "an empty glass fills no order" {
  expect not order_of(each(Style.all), [(1, :lime)]).is_filled_by(Glass())
}

// A slow judge that shares no code with the real one. It goes by the layers that are drawn, and
// tries every whole number of measures to a part.
fn is_right(order: Order, glass: Glass) -> Bool {
  var layers = glass.layers()
  if order.topping is some(topping) {
    top = layers.pop() else return false
    if glass.name_of(top) != topping.name { return false }
  }

  body = glass.measures[..(layers.last()?.to else 0)]
  names = layers.map(layer => glass.name_of(layer)).join(" ")
  for scale in 1..=8 {
    if order.parts.any(part => body.count(it => it == part.ingredient) != part.count * scale) {
      continue
    }

    is_pure = body.size == scale * order.parts.sum(part => part.count)
    return match order.style {
      :loose => true
      :plain => is_pure
      :shaken => is_pure and names == "shaken"
      :layered => names == order.parts.map(part => "{part.ingredient.name}").join(" ")
    }
  }

  false
}

fn compare_judges(order: Order, glass: Glass) {
  expect order.is_filled_by(glass) == is_right(order, glass)
  if glass.size() == 7 { return }
  for letter in letters_of("erbt") { compare_judges(order, Glass.typed(glass.letters + [letter])) }
}

test "the slow judge agrees on all that four keys can type in seven strokes" {
  style = each(Style.all)
  topping: Ingredient? = if each(true, false) { :lime } else { none }
  compare_judges(order_of(style, [(1, :soda), (2, :mango)], topping: topping), Glass())
}

test "a layered drink may fill the whole glass" {
  order = order_of(:layered, [(1, :lime), (3, :violet), (4, :mango)])
  expect taken(order, "tinkered tinker kindered") == "tinkered"
}

// The slow judge counts whole measures to a part, so it needs an order in its lowest terms.
fn reduced(parts: [(Int, Ingredient)]) -> List<(Int, Ingredient)> {
  for divisor in reverse 2..=8 {
    if parts.all(((count, _)) => count % divisor == 0) {
      return parts.map(((count, ingredient)) => (count / divisor, ingredient))
    }
  }

  copy parts
}

// The parts that these measures have, and some that are nearly them.
fn parts_near(measures: [Ingredient]) -> List<List<(Int, Ingredient)>> {
  var exact = List<(Int, Ingredient)>()
  for ingredient in Set.of(measures) {
    exact.push((measures.count(it => it == ingredient), ingredient))
  }

  if exact.size < 2 { return [reduced(exact)] }
  one_more = [(exact[0].0 + 1, exact[0].1)] + exact[1..]
  [reduced(exact), reduced(exact.reversed()), reduced(exact[1..]), reduced(one_more)]
}

test "the slow judge agrees on every listed word, for its own drink and for near misses" {
  style = each(Style.all)
  has_topping = each(false, true)
  var sizes_taken = Set<Size>()
  for word in word_list.all {
    glass = Glass.spelling(word)
    top = glass.layers().last() else panic("a word isn't empty")
    topping = if has_topping { glass.measures.last() } else { none }
    body = glass.measures[..if has_topping { top.from } else { top.to }]
    if body.is_empty() { continue }
    for parts in parts_near(body) {
      order = order_of(style, parts, topping: topping)
      expect order.is_filled_by(glass) == is_right(order, glass)
      if order.is_filled_by(glass) { sizes_taken.add(glass.size()) }
    }
  }

  expect sizes_taken.has(4) and sizes_taken.has(8)
}
