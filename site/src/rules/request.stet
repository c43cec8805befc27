// An order that comes with a word which is known to fill it.
import json { Json }
import ./bottles { Bottles }
import ./glass { Glass }
import ./order { Order, Part }
import ./word_list

pub type Request { pub readonly order: Order, pub readonly answer: Text }
  claim not @order.parts.is_empty()
  claim word_list.has(@answer)
  claim @order.is_filled_by(Glass.spelling(@answer))

pub Request is Json

// Finds the best-known word that fills the order from these bottles.
pub fn Request.find(order: Order, bottles: Bottles) -> Request? {
  require not order.parts.is_empty()
  claim if result is some(found) {
    found.order == order and bottles.can_pour(Glass.spelling(found.answer))
  }

  claim (result is not none) == can_be_made(order, bottles)

  answer = try word_list.all.first_where(word => makes(word, order, bottles))
  Request { order, answer }
}

// Takes the first of the ideas that can be made. If none can, the customer settles for whatever
// the bottles can still spell.
pub fn Request.choose(ideas: [Order], bottles: Bottles) -> Request? {
  claim if result is some(found) { bottles.can_pour(Glass.spelling(found.answer)) }
  claim if result is none { is_dry(bottles) }
  claim if ideas.first() is some(first) and can_be_made(first, bottles) { result?.order == first }

  for idea in ideas {
    if Request.find(idea, bottles) is some(found) { return found }
  }

  answer = try word_list.all.first_where(word => can_spell(bottles, word))
  part = Part { ingredient: Glass.spelling(answer).measures[0], count: 1 }
  Request { order: Order { parts: [part], style: :loose }, answer }
}

// Whether some listed word fills the order from these bottles. This and `is_dry` don't call the
// helpers below, so that a slip in one of those can't change what's claimed.
pub spec fn can_be_made(order: Order, bottles: Bottles) -> Bool {
  any word in word_list.all {
    order.is_filled_by(Glass.spelling(word)) and bottles.can_pour(Glass.spelling(word))
  }
}

// Whether there's too little left for any listed word.
pub spec fn is_dry(bottles: Bottles) -> Bool {
  every word in word_list.all {
    Glass.spelling(word).letters.is_empty() or not bottles.can_pour(Glass.spelling(word))
  }
}

fn can_spell(bottles: Bottles, word: Str) -> Bool {
  glass = Glass.spelling(word)
  not glass.is_empty() and bottles.can_pour(glass)
}

fn makes(word: Str, order: Order, bottles: Bottles) -> Bool {
  glass = Glass.spelling(word)
  order.is_filled_by(glass) and bottles.can_pour(glass)
}
