// Thinks up orders that suit the hour. These are only proposals, since `Request.choose` has the
// last word on what can be made.
import random
import ./bottles { Bottles }
import ./glass { Glass }
import ./order { Order, Part, Style }
import ./plumbing { Ingredient }
import ./word_list

const most_parts = 3
const ideas_per_guest = 12

data Taste { style: Style, has_topping: Bool = false }

// Each night runs through these in turn.
const tastes = [
  Taste { style: :layered },
  Taste { style: :plain },
  Taste { style: :plain, has_topping: true },
  Taste { style: :loose },
  Taste { style: :shaken },
  Taste { style: :layered },
  Taste { style: :loose, has_topping: true },
  Taste { style: :shaken, has_topping: true },
]

// The first night opens with these words' drinks, each of which teaches one thing.
const lessons: List<Text> = ["can", "ear", "cuts"]

// About how many everyday words should fill an order. It's only an aim: no layered or shaken order
// has as many as the first two nights ask for, and a loose one usually has more.
table answers_wanted(night: Int) -> Int {
  1    => 40
  2    => 14
  3    => 8
  4    => 5
  else => 3
}

table longest_wanted(night: Int) -> Int {
  1 or 2 => 5
  3 or 4 => 6
  else   => word_list.longest
}

// Orders that would suit the guest at `turn`, who is counted from 0.
pub fn ideas_for(night: Int, turn: Size, bottles: Bottles, luck: Int) -> List<Order> {
  taste = tastes[turn % tastes.size]
  var tally = tally_orders(taste, night, bottles), rng = random.new(luck)

  // The first shuffle breaks ties, and the second picks among the closest.
  rng.shuffle(edit tally)
  tally.sort_by(((_, answers)) => (answers - answers_wanted(night)).abs())
  tally.truncate(ideas_per_guest)
  var ideas = tally.map(((order, _)) => order)
  rng.shuffle(edit ideas)

  if night == 1 and lesson(turn) is some(order) { ideas.insert(0, order) }
  ideas
}

fn lesson(turn: Size) -> Order? {
  describe(Glass.spelling(try lessons.get(turn)), tastes[turn])
}

// The orders that describe some everyday word's drink, with how many words each describes.
fn tally_orders(taste: Taste, night: Int, bottles: Bottles) -> List<(Order, Int)> {
  var tally = Map<Order, Int>()
  for word in word_list.everyday {
    if word.size > longest_wanted(night) { continue }
    glass = Glass.spelling(word)
    if bottles.can_pour(glass) and describe(glass, taste) is some(order) {
      tally.get_or_insert(order, 0) += 1
    }
  }

  tally.map((order, answers) => (order, answers))
}

// The order that someone of this taste would give for this drink, unless it's too fussy to say.
fn describe(glass: Glass, taste: Taste) -> Order? {
  topping = if taste.has_topping { glass.measures.last() } else { none }
  var order = Order { parts: [], style: taste.style, topping }
  var amounts = amounts_in(glass.measures[..order.body_size(glass)])

  // Sorting by name as well keeps the order from giving away how its word is spelled.
  if taste.style != :layered {
    amounts.sort_by(((ingredient, amount)) => (-amount, Int(ingredient)))
  }

  if taste.style == :loose { amounts.truncate(2) }
  if not (2 <= amounts.size <= most_parts) { return none }
  order.parts = in_lowest_terms(amounts)
  if topping is some(top) and order.has_part(top) { return none }
  if order.is_filled_by(glass) { order } else { none }
}

// How much there is of each ingredient, in the order that they first appear.
fn amounts_in(measures: [Ingredient]) -> List<(Ingredient, Int)> {
  var amounts = Map<Ingredient, Int>()
  for measure in measures { amounts.get_or_insert(measure, 0) += 1 }
  amounts.map((ingredient, amount) => (ingredient, amount))
}

fn in_lowest_terms(amounts: [(Ingredient, Int)]) -> List<Part> {
  var divisor = word_list.longest
  while amounts.any(((_, amount)) => amount % divisor != 0) { divisor -= 1 }
  amounts.map(((ingredient, amount)) => Part { ingredient, count: amount / divisor })
}
