// Thinks up orders that suit the hour. These are only proposals, since `Request.choose` has the
// last word on what can be made.
import random
import ./bottles { Bottles }
import ./glass { Glass }
import ./order { Order, Part, Style }
import ./plumbing { Ingredient }
import ./request { fewest_answers, most_answers, some_of }
import ./word_list

const most_parts = 3
const ideas_per_guest = 12

data Taste { style: Style, has_topping: Bool = false }

// Each night runs through these in turn.
const tastes = [
  Taste { style: :layered },
  Taste { style: :plain },
  Taste { style: :plain, has_topping: true },
  Taste { style: :loose },
  Taste { style: :shaken },
  Taste { style: :layered },
  Taste { style: :loose, has_topping: true },
  Taste { style: :shaken, has_topping: true },
]

// These guests order a word's drink, which teaches one thing.
table lesson(night: Int, turn: Int) -> Order? {
  1 | 0 => describe(Glass.spelling("can"), Taste { style: :layered })
  1 | 1 => describe(Glass.spelling("ear"), Taste { style: :plain })
  2 | 0 => describe(Glass.spelling("cuts"), Taste { style: :plain, has_topping: true })
  _ | _ => none
}

// About how many listed words should fill an order. It's only an aim: few layered or shaken orders
// have as many as the first two nights ask for.
table answers_wanted(night: Int) -> Int {
  1    => 40
  2    => 24
  3    => 8
  4    => 6
  else => 4
}

table longest_wanted(night: Int) -> Int {
  1 or 2 => 5
  3 or 4 => 6
  else   => word_list.longest
}

// An order, the shortest everyday word that it describes, and its answers with full bottles.
data Idea { order: Order, word: Text, answers: Int }

// Counting answers is too slow for a guest to do, so this is worked out when the page is built.
const repertoire: List<Idea> = think_up_all()

// Orders for the guest at `turn`, who is counted from 0. Those that suit the hour come first, and
// the rest are for when the bottles are low.
pub fn ideas_for(night: Int, turn: Size, bottles: Bottles, luck: Int) -> List<Order> {
  taste = taste_at(night, turn)
  var rng = random.new(luck)
  var possible = repertoire.filter(idea => {
    idea.answers >= fewest_answers(night) and bottles.can_pour(Glass.spelling(idea.word))
  })

  // The first shuffle breaks ties, and the second picks among the closest.
  rng.shuffle(edit possible)
  possible.sort_by(idea => {
    (not idea.suits(taste, night), (idea.answers - answers_wanted(night)).abs())
  })

  var ideas = possible.map(idea => idea.order)
  closest = min(possible.count(idea => idea.suits(taste, night)), ideas_per_guest)
  rng.shuffle(edit ideas[..closest])

  if lesson(night, turn) is some(order) { ideas.insert(0, order) }
  ideas + Ingredient.all.filter(ingredient => bottles.left(ingredient) > 0).map(some_of)
}

fn Idea.suits(self, taste: Taste, night: Int) -> Bool {
  @order.style == taste.style
    and (@order.topping is not none) == taste.has_topping
    and @word.size <= longest_wanted(night)
}

// So few words are shaken that those orders wait for the second night.
fn taste_at(night: Int, turn: Size) -> Taste {
  taste = tastes[turn % tastes.size]
  if night == 1 and taste.style == :shaken { Taste { ..taste, style: :plain } } else { taste }
}

fn think_up_all() -> List<Idea> {
  drinks = word_list.all.map(word => Glass.spelling(word))
  Style.all.flat_map(style => {
    think_up(Taste { style }, drinks) + think_up(Taste { style, has_topping: true }, drinks)
  })
}

// The orders of this taste that describe an everyday word's drink, and haven't too many answers.
fn think_up(taste: Taste, drinks: [Glass]) -> List<Idea> {
  answers = if taste.style == :loose { tally_loose(taste, drinks) } else { tally(taste, drinks) }
  var words = Map<Order, Text>()
  for word in word_list.everyday.sorted_by(word => word.size) {
    if describe(Glass.spelling(word), taste) is some(order) { _ = words.get_or_insert(order, word) }
  }

  var ideas = List<Idea>()
  for order, word in words {
    count = answers.get(order) else panic("its own word fills an order")
    if count <= most_answers { ideas.push(Idea { order, word, answers: count }) }
  }

  ideas
}

// How many of the drinks fill each order. Unless it's loose, a drink fills only its description.
fn tally(taste: Taste, drinks: [Glass]) -> Map<Order, Int> {
  var answers = Map<Order, Int>()
  for drink in drinks {
    if describe(drink, taste) is some(order) { answers.get_or_insert(order, 0) += 1 }
  }

  answers
}

// A drink fills a loose order for any two of its ingredients. Only its amounts and its top matter,
// so drinks that share those are counted together, which keeps the build within its limit of steps.
fn tally_loose(taste: Taste, drinks: [Glass]) -> Map<Order, Int> {
  var alike = Map<([Int; 6], Ingredient?), (Glass, Int)>(), answers = Map<Order, Int>()
  for drink in drinks {
    if taste.has_topping and drink.shaken == drink.size() { continue }
    top = if taste.has_topping { drink.measures.last() } else { none }
    alike.get_or_insert((levels_in(drink), top), (drink, 0)).1 += 1
  }

  for _, (drink, count) in alike {
    (blank, amounts) = take_stock(drink, taste)
    for second in 1..amounts.size {
      for first in 0..second {
        parts = in_lowest_terms([amounts[first], amounts[second]])
        answers.get_or_insert(Order { ..blank, parts }, 0) += count
      }
    }
  }

  answers
}

// How much of each ingredient is in the glass, from cherry to cream.
fn levels_in(glass: Glass) -> [Int; 6] {
  var levels: [Int; 6] = [0; 6]
  for measure in glass.measures { levels[Int(measure)] += 1 }
  levels
}

// The order that someone of this taste would give for this drink, unless it's too fussy to say.
fn describe(glass: Glass, taste: Taste) -> Order? {
  // Most drinks are too mixed, and this finds that out quickly.
  kinds = levels_in(glass).count(level => level > 0)
  if taste.style != :loose and kinds > most_parts + Int(taste.has_topping) { return none }

  var (order, amounts) = take_stock(glass, taste)
  if taste.style == :loose { amounts.truncate(2) }
  if not (2 <= amounts.size <= most_parts) { return none }
  order.parts = in_lowest_terms(amounts)
  if order.topping is some(top) and order.has_part(top) { return none }
  if order.is_filled_by(glass) { order } else { none }
}

// An order of this taste with no parts yet, and the amounts below its topping to choose them from.
fn take_stock(glass: Glass, taste: Taste) -> (Order, List<(Ingredient, Int)>) {
  topping = if taste.has_topping { glass.measures.last() } else { none }
  order = Order { parts: [], style: taste.style, topping }
  var amounts = amounts_in(glass.measures[..order.body_size(glass)])

  // Sorting by name as well keeps the order from giving away how its word is spelled.
  if taste.style != :layered {
    amounts.sort_by(((ingredient, amount)) => (-amount, Int(ingredient)))
  }

  (order, amounts)
}

// How much there is of each ingredient, in the order that they first appear.
fn amounts_in(measures: [Ingredient]) -> List<(Ingredient, Int)> {
  var amounts = Map<Ingredient, Int>()
  for measure in measures { amounts.get_or_insert(measure, 0) += 1 }
  amounts.map((ingredient, amount) => (ingredient, amount))
}

fn in_lowest_terms(amounts: [(Ingredient, Int)]) -> List<Part> {
  var divisor = word_list.longest
  while amounts.any(((_, amount)) => amount % divisor != 0) { divisor -= 1 }
  amounts.map(((ingredient, amount)) => Part { ingredient, count: amount / divisor })
}
