// An order that comes with a word which is known to fill it.
import json { Json }
import ./bottles { Bottles }
import ./glass { Glass }
import ./order { Order, Part }
import ./plumbing { Ingredient, Letter, bottle_for }
import ./word_list

// How many answers an order may have when it's given, if the bottles allow.
pub const most_answers = 150

pub fn fewest_answers(night: Int) -> Int {
  if night == 1 { 8 } else { 1 }
}

pub type Request { pub readonly order: Order, pub readonly answer: Text }
  claim not @order.parts.is_empty()
  claim word_list.has(@answer)
  claim @order.is_filled_by(Glass.spelling(@answer))

pub Request is Json

// Finds the best-known word that fills the order from these bottles.
pub fn Request.find(order: Order, bottles: Bottles) -> Request? {
  require not order.parts.is_empty()
  claim if result is some(found) {
    found.order == order and bottles.can_pour(Glass.spelling(found.answer))
  }

  claim (result is not none) == can_be_made(order, bottles)

  answer = try word_list.all.first_where(word => fills(word, order) and is_pourable(word, bottles))
  Request { order, answer }
}

// Takes the first of the ideas that has neither too few answers nor too many. If there's none, the
// guest settles for whatever the bottles can still spell.
pub fn Request.choose(ideas: [Order], night: Int, bottles: Bottles) -> Request? {
  claim if result is some(found) { bottles.can_pour(Glass.spelling(found.answer)) }
  claim if result is none { is_dry(bottles) }
  claim if ideas.first_where(idea => is_fair(idea, night, bottles)) is some(first) {
    result?.order == first
  }

  pourable = word_list.all.filter(word => is_pourable(word, bottles))
  for at, idea in ideas {
    invariant every earlier in 0..at { not is_fair(ideas[earlier], night, bottles) }

    answers = pourable.count(word => fills(word, idea))
    proof counts_every_answer(word_list.all, idea, bottles)
    if fewest_answers(night) <= answers <= most_answers { return Request.find(idea, bottles) }
  }

  answer = try word_list.all.first_where(word => can_spell(bottles, word))
  Request { order: some_of(Glass.spelling(answer).measures[0]), answer }
}

// The least that anyone can ask for.
pub fn some_of(ingredient: Ingredient) -> Order {
  Order { parts: [Part { ingredient, count: 1 }], style: :loose }
}

// Whether a guest may give this order, by the limits in README.md.
pub spec fn is_fair(order: Order, night: Int, bottles: Bottles) -> Bool {
  answers = word_list.all.count(word => is_answer(word, order, bottles))
  1 <= answers <= 150 and (night != 1 or answers >= 8)
}

spec fn is_answer(word: Str, order: Order, bottles: Bottles) -> Bool {
  order.is_filled_by(Glass.spelling(word)) and bottles.can_pour(Glass.spelling(word))
}

proof fn counts_every_answer(words: [Text], order: Order, bottles: Bottles) {
  spec answers = words.count(word => is_answer(word, order, bottles))
  claim answers
    == words.filter(word => is_pourable(word, bottles)).count(word => fills(word, order))
  claim answers == 0 or any word in words { is_answer(word, order, bottles) }

  if words.size > 0 { counts_every_answer(words[..words.size - 1], order, bottles) }
}

// Whether some listed word fills the order from these bottles. This and `is_dry` don't call the
// helpers below, so that a slip in one of those can't change what's claimed.
pub spec fn can_be_made(order: Order, bottles: Bottles) -> Bool {
  any word in word_list.all {
    order.is_filled_by(Glass.spelling(word)) and bottles.can_pour(Glass.spelling(word))
  }
}

// Whether there's too little left for any listed word.
pub spec fn is_dry(bottles: Bottles) -> Bool {
  every word in word_list.all {
    Glass.spelling(word).letters.is_empty() or not bottles.can_pour(Glass.spelling(word))
  }
}

fn can_spell(bottles: Bottles, word: Str) -> Bool {
  is_pourable(word, bottles) and not Glass.spelling(word).is_empty()
}

// These are tried on the whole list while the player waits, so they seldom stop to make a glass.
fn is_pourable(word: Str, bottles: Bottles) -> Bool {
  claim result == bottles.can_pour(Glass.spelling(word))

  for ingredient in Ingredient.all {
    left = bottles.left(ingredient)
    if left < word.size and amount_in(word, ingredient) > left { return false }
  }

  true
}

fn fills(word: Str, order: Order) -> Bool {
  claim result == order.is_filled_by(Glass.spelling(word))

  // Most words are ruled out by the ratio of the first two parts.
  if order.parts is [a, b, ..] and order.topping != a.ingredient and order.topping != b.ingredient {
    proof only_the_topping_is_on_top(order, Glass.spelling(word), a.ingredient)
    proof only_the_topping_is_on_top(order, Glass.spelling(word), b.ingredient)
    amount = amount_in(word, a.ingredient)
    if amount == 0 or amount * b.count != amount_in(word, b.ingredient) * a.count { return false }
  }

  order.is_filled_by(Glass.spelling(word))
}

proof fn only_the_topping_is_on_top(order: Order, glass: Glass, ingredient: Ingredient) {
  require order.topping != ingredient
  claim order.amount_in_body(glass, ingredient) == glass.measures.count(it => it == ingredient)
}

fn amount_in(word: Str, ingredient: Ingredient) -> Size {
  claim result == Glass.spelling(word).measures.count(it => it == ingredient)

  var amount = 0
  for at, byte in word.bytes {
    invariant amount == word.bytes[..at]
      .filter_map(it => Letter.of(it))
      .map(bottle_for)
      .count(it => it == ingredient)

    if Letter.of(byte) is some(letter) and bottle_for(letter) == ingredient { amount += 1 }
  }

  amount
}
