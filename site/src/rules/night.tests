import ../fixtures { SavedOrder, SavedSeat }
import ./phrases { order_phrase }
import ./plumbing { letters_of }

fn Night.type_in(edit self, word: Str) {
  for letter in letters_of(word) { @press(letter) }
}

fn Night.wanted(self) -> Request {
  :waiting(wanted) = @seat else panic("nobody is waiting")
  wanted
}

fn Night.levels(self) -> List<Size> { Ingredient.all.map(ingredient => @bottles.left(ingredient)) }

fn Night.waste(edit self, letter: Letter, measures: Int) {
  for _ in 0..measures {
    @press(letter)
    @dump(1)
  }
}

test "a satisfied guest pays, and adds the word to the menu" {
  var night = Night(1, 1), menu = List<Text>()
  night.type_in("fan")
  night.serve(edit menu)
  expect menu == ["fan"] and night.takings() == 3 + 3 + 2
  expect night.levels() == [19, 20, 19, 20, 19, 20]
  expect night.serve(edit menu) fails DrinkRefusal.nobody_waiting
  expect night.press('a') fails LetterRefusal.nobody_waiting
}

test "an old word, a spill and a hint each cost something" {
  var night = Night(1, 1), menu: List<Text> = ["fan"]
  night.waste('q', 1)
  night.hint()
  night.type_in("fan")
  night.serve(edit menu)
  expect menu == ["fan"] and night.takings() == 3 - 2

  night.call_next(1)
  night.type_in("erased")
  night.serve(edit menu)
  expect menu == ["fan", "erased"] and night.takings() == 1 + 6 + 3 + 2
}

test "only a listed word that fills the order is taken" {
  var night = Night(1, 1), menu = List<Text>()
  expect night.serve(edit menu) fails DrinkRefusal.glass_empty
  night.type_in("cqn")
  expect night.serve(edit menu) fails DrinkRefusal.not_a_word
  night.dump(1)
  night.type_in("cat")
  expect night.serve(edit menu) fails DrinkRefusal.wrong_drink
}

test "a full glass or an empty bottle jams the key" {
  var night = Night(1, 1)
  night.waste('o', 20)
  expect night.press('p') fails LetterRefusal.bottle_empty(:cream)
  night.type_in("abcdefgh")
  expect night.press('a') fails LetterRefusal.glass_full
}

test "a guest orders again only when the last measure that was needed has been wasted" {
  var night = Night(1, 1)
  first = night.wanted().order
  night.waste('t', 19)
  expect night.wanted().order == first
  night.waste('t', 1)
  expect not order_phrase(night.wanted().order).contains("lime")
}

test "the spoon takes one measure at a time, and puts none back" {
  var night = Night(1, 1)
  night.type_in("fab")
  for left in ["fa", "f", ""] {
    night.spoon(1)
    expect night.word() == left and night.has_spilled
    expect night.levels() == [19, 20, 19, 19, 20, 20]
  }

  expect night.spoon(1) fails SpoonRefusal.glass_empty
  night.turn_down()
  expect night.spoon(1) fails SpoonRefusal.nobody_waiting
}

test "the spoon stops at the blend, and is no spill if it takes nothing" {
  var night = Night(1, 1)
  night.type_in("tree")
  expect night.spoon(1) fails SpoonRefusal.all_shaken
  expect not night.has_spilled
  night.type_in("s")
  night.spoon(1)
  expect night.spoon(1) fails SpoonRefusal.all_shaken
  expect night.word() == "tree" and night.glass.shaken == 4
}

test "a letter doubles the one that's left on top, and not the one that was spooned out" {
  (letter, shaken) = each(("b", 0), ("a", 3))
  var night = Night(1, 1)
  night.type_in("fab")
  night.spoon(1)
  night.type_in(letter)
  expect night.glass.shaken == shaken
}

test "a guest whose last lime is spooned away orders again once the glass is empty" {
  var night = Night(1, 1)
  night.waste('t', 19)
  night.hint()
  first = night.wanted()
  night.type_in("at")
  night.spoon(1)
  expect night.wanted() == first and night.hints == 1
  var dumped = copy night
  dumped.dump(7)
  night.spoon(7)
  expect night == dumped and night.hints == 0 and not night.wanted().order.has_part(:lime)
}

// None is the spoon. There are only three letters, so that many of them are doubled.
test "the glass agrees with a plain line of letters, whatever is typed and spooned" (
  keys: [u8?; 18],
) {
  var night = Night(1, 1), line = "", has_spilled = false
  var levels: List<Size> = [20, 20, 20, 20, 20, 20]
  for key in keys {
    if key is some(number) {
      if line.size == 8 { continue }
      letter = ["a", "e", "t"][number % 3]
      night.type_in(letter)
      line.add(letter)
      levels[number % 3] -= 1
    } else if line.is_empty() or ["aa", "ee", "tt"].any(pair => line.ends_with(pair)) {
      expect night.spoon(1) fails SpoonRefusal(_)
    } else {
      night.spoon(1)
      line.truncate(line.size - 1)
      has_spilled = true
    }

    expect night.glass == Glass.spelling(line)
    expect night.levels() == levels and night.has_spilled == has_spilled
  }
}

// Whether the word can be finished, found by trying it after each number of spoonfuls and after a
// dump.
fn Night.can_be_played_to(self, word: Str) -> Bool {
  var starts: List<Night> = [copy self], spooned = copy self, dumped = copy self
  while spooned.glass.can_spoon() {
    spooned.spoon(1)
    starts.push(spooned)
  }

  dumped.dump(1)
  starts.push(dumped)
  for edit night in starts {
    rest = word.strip_prefix(night.word()) else continue
    night.type_in(rest) catch _ { continue }
    return true
  }

  false
}

// The bottles hold the word and at most two measures more. The player starts on it, and then slips.
test "a hint is sold just when some way of playing on finishes its word" (
  spare: [u8; 6],
  right: u8,
  slips: [u8?; 3],
) {
  set_time_limit(3m)
  word = each("cuts", "trees", "llama", "mimicked", "balloon")
  drink = Glass.spelling(word)
  var bottles = Bottles.filled(0)
  for it in Ingredient.all { bottles.add(it, drink.amount(it) + spare[Int(it)] % 3) }
  order = SavedOrder { parts: [(1, drink.measures[0].name)], style: "loose", answer: word }
  var night = Night { number: 2, bottles, seat: json.decode<Seat>(SavedSeat.waiting(order).text()) }
  night.type_in(word.first_bytes(right % 9))
  for slip in slips {
    if slip is some(key) {
      _ = night.press(drink.letters[key % drink.size()]) catch _ {}
    } else if night.glass.size() > 1 {
      _ = night.spoon(1) catch _ {}
    }

    before = copy night
    _ = night.hint() catch _ { expect night == before }
    expect night.hints == before.hints + Int(before.can_be_played_to(word))
  }
}

test "the bar closes early when the bottles are dry" {
  var night = Night(5, 1)
  for letter in letters_of("aetuio".repeat(10)) {
    if night.seat is :waiting(_) { night.waste(letter, 1) }
  }

  expect night.seat is :closed and night.outcomes.is_empty()
  expect night.levels().sum() < 4
}

test "every guest of a night can be served, however much is wasted" {
  number = each(1, 2, 4, 9)
  wasted = each("", "ea", "oil", "trust")
  var night = Night(number, number), menu = List<Text>()
  while night.seat is :waiting(_) {
    for letter in letters_of(wasted) {
      if night.bottles.left(bottle_for(letter)) > 0 { night.press(letter) }
    }

    night.dump(3)
    if night.seat is :closed { break }
    night.type_in(night.wanted().answer)
    night.serve(edit menu)
    night.call_next(night.takings())
  }

  expect night.outcomes.size == guests_a_night or Request.choose([], 2, night.bottles) is none
  expect night.outcomes.size >= 4
}

test "a guest keeps an order that another word can still fill, and old hints are forgiven" {
  var night = Night(1, 1)
  for _ in 0..3 {
    night.turn_down()
    night.call_next(1)
  }

  // This order allows extras, so a bottle that its answer uses can be done without.
  first = night.wanted()
  extra =
    letters_of(first.answer).first_where(letter => not first.order.has_part(bottle_for(letter)))
  night.hint()
  night.waste(extra else panic("the answer has no extras"), 20)
  expect night.wanted().order == first.order and night.wanted().answer != first.answer
  expect night.hints == 0
}

test "a hint or giving up puts nothing back in the bottles, on any night" {
  (number, stock) = each((1, 20), (2, 16), (3, 14), (4, 12), (5, 10), (6, 10))
  var night = Night(number, 1)
  night.type_in("red")
  wanted = night.wanted()
  levels = [stock, stock - 3, stock, stock, stock, stock]
  night.hint()
  expect night.levels() == levels and night.word() == "red" and night.wanted() == wanted
  night.turn_down()
  expect night.levels() == levels and night.word() == "" and night.takings() == 0
  expect night.outcomes == [:missed(wanted.answer)]
}

// The orders of all eight guests, who are given up on, so that the bottles stay full.
fn orders_of(number: Int, draw: Int) -> List<Order> {
  var night = Night(number, 8 * draw), orders = List<Order>()
  while night.seat is :waiting(_) {
    orders.push(night.wanted().order)
    night.turn_down()
    night.call_next(8 * draw + night.outcomes.size)
  }

  expect orders.size == 8
  orders
}

// How many listed words fill each order, over 20 draws of the night, with the fewest first.
fn answers_on(number: Int) -> List<Int> {
  glasses = word_list.all.map(word => Glass.spelling(word))
  orders = List.filled_by(20, draw => draw).flat_map(draw => orders_of(number, draw))
  orders.map(order => glasses.count(glass => order.is_filled_by(glass))).sorted()
}

test "with full bottles every order is within the limits, and the median falls each night" {
  set_time_limit(3m)
  nights = List.filled_by(5, at => answers_on(at + 1))
  expect nights[0].all(answers => answers >= 8)
  expect nights.all(night => night.all(answers => 1 <= answers <= 150))

  // The lower of a night's two middle orders has to beat the higher of the next night's.
  middle = nights[0].size / 2
  for at in 1..5 { expect nights[at - 1][middle - 1] > nights[at][middle] }
}

test "the first night brings every kind of order but a shaken one" {
  orders = orders_of(1, each(0..10))
  expect orders.map(order => order.style)
    == [:layered, :plain, :plain, :loose, :plain, :layered, :loose, :plain]
  expect orders.count(order => order.topping is not none) == 3
}

test "the second night opens with the order that CUTS fills" {
  var night = Night(2, each(0..5)), menu = List<Text>()
  expect order_phrase(night.wanted().order) == "two parts lime to one part soda, with cherry on top"
  night.type_in("guys")
  night.serve(edit menu)
  expect night.takings() == 9
}

// No order has more answers than there are words with its first part in them. So the bottles are
// too low for the first night's limit if no ingredient is in eight words that can be poured.
fn Night.expect_fair_order(self) {
  drinks = word_list.all.map(word => Glass.spelling(word)).filter(drink => @bottles.can_pour(drink))
  if drinks.is_empty() { return }
  order = @wanted().order
  answers = drinks.count(drink => order.is_filled_by(drink))
  is_too_low = Ingredient.all.all(it => drinks.count(drink => drink.measures.has(it)) < 8)
  expect 1 <= answers <= 150
  expect @number > 1 or answers >= 8 or is_too_low
}

test "each order is within the limits when it's given, while the bottles are drained one by one" {
  set_time_limit(3m)
  number = each(1, 2, 5)
  keys = each("aetuio", "oiutea", "eaoitu", "tuiaoe")
  var night = Night(number, 1)
  for letter in letters_of(keys) {
    while night.seat is :waiting(before) and night.bottles.left(bottle_for(letter)) > 0 {
      order = copy before.order
      night.waste(letter, 1)
      if night.seat is not :waiting(_) or night.wanted().order != order {
        night.expect_fair_order()
      }
    }
  }

  expect night.seat is :closed
}

test "a new guest's order is within the limits, whatever is left in the bottles" (
  levels: [u8; 6],
  turn: u8,
  luck: u16,
) {
  set_time_limit(3m)
  var bottles = Bottles.filled(5)
  for ingredient in Ingredient.all {
    for _ in 0..5 - levels[Int(ingredient)] % 6 { bottles.draw(ingredient) }
  }

  number = each(1, 5)
  Night { number, bottles, seat: seat_guest(number, turn % 8, bottles, luck) }.expect_fair_order()
}

test "the nights after the fifth are like the fifth" {
  luck = each(0..3)
  var fifth = Night(5, luck), later = Night(each(6, 1000), luck)
  for _ in 0..8 {
    expect later.wanted() == fifth.wanted() and later.levels() == fifth.levels()
    fifth.turn_down()
    fifth.call_next(luck)
    later.turn_down()
    later.call_next(luck)
  }
}
