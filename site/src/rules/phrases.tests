import ./order { Style }
import ./plumbing { Ingredient }

fn part(count: Int, ingredient: Ingredient) -> Part { Part { ingredient, count } }

test "orders are put as a guest would put them" {
  expect order_phrase(Order { parts: [part(1, :cream)], style: :loose })
    == "some cream, plus anything you like"
  expect order_phrase(Order { parts: [part(5, :mango), part(1, :cherry)], style: :plain })
    == "five parts mango to one part cherry"
  expect order_phrase(Order {
    parts: [part(1, :lime), part(3, :violet), part(4, :mango)],
    style: :layered,
  }) == "one part lime, three parts violet and four parts mango, layered in that order"

  expect order_phrase(Order {
    parts: [part(1, :soda), part(1, :lime)],
    style: :shaken,
    topping: :violet,
  }) == "equal parts soda and lime, shaken, with violet on top"
}

table number_named(word: Str) -> Int? {
  "one"   => 1
  "two"   => 2
  "three" => 3
  "four"  => 4
  "five"  => 5
  "six"   => 6
  "seven" => 7
  "eight" => 8
  else    => none
}

// The order that a player would take down from these words. It shares no code with order_phrase.
fn heard(phrase: Str) -> Order? {
  words = phrase.replace(",", "")
  var order = Order { parts: [], style: :plain }, rest = words.words().list()
  if rest is [.., "with", name, "on", "top"] {
    order.topping = try Ingredient.from_name(name)
    rest.truncate(rest.size - 4)
  }

  (style, style_words) = match rest {
    [.., "layered", "in", "that", "order"] => (Style.layered, 4)
    [.., "plus", "anything", "you", "like"] => (Style.loose, 4)
    [.., "shaken"] => (Style.shaken, 1)
    else => (Style.plain, 0)
  }

  order.style = style
  amounts = rest[..rest.size - style_words].filter(word => word is not "to" | "and")
  order.parts = try heard_parts(amounts)
  order
}

fn heard_parts(words: [Str]) -> List<Part>? {
  if words is ["some", name] { return [part(1, try Ingredient.from_name(name))] }
  var parts = List<Part>()
  if words is ["equal", "parts", ..] {
    for name in words[2..] { parts.push(part(1, try Ingredient.from_name(name))) }
    return parts
  }

  for amount in words.chunks(3) {
    [number, unit, name] = amount else return none
    count = try number_named(number)
    if unit != if count == 1 { "part" } else { "parts" } { return none }
    parts.push(part(count, try Ingredient.from_name(name)))
  }

  parts
}

// Every list of up to three parts that starts with these, and fits in a glass.
fn lists_from(start: [Part]) -> List<List<Part>> {
  var lists: List<List<Part>> = [copy start]
  if start.size == 3 { return lists }
  for ingredient in Ingredient.all {
    if start.any(it => it.ingredient == ingredient) { continue }
    for count in 1..=8 - start.sum(it => it.count) {
      lists += lists_from(start + [part(count, ingredient)])
    }
  }

  lists
}

// ideas.tests checks that guests think of no other kind. A lone part is always one part.
test "every order of up to three parts is heard as the order that's judged" {
  style = each(Style.all)
  lists = lists_from([]).filter(parts => parts.size > 1 or parts.first()?.count == 1)
  expect lists.size == 6 + 30 * 28 + 120 * 56
  toppings: List<Ingredient?> = [none] + Ingredient.all.map(top => some(top))
  for parts in lists {
    for topping in toppings {
      order = Order { parts, style, topping }
      expect heard(order_phrase(order)) == order
    }
  }
}
