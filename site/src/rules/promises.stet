// Rules that take several moves to state. The page calls none of this, which is here to be proved.
import ./bar { Bar }
import ./glass { Glass }
import ./plumbing { Ingredient, bottle_for, letters_of }
import ./word_list

// Whoever types a right word into an empty glass, with enough in the bottles, meets no jam and no
// refusal.
pub fn a_right_word_is_served(take bar: Bar, word: Str) -> Bool {
  proved require bar.night.seat is :waiting(wanted)
    and wanted.order.is_filled_by(Glass.spelling(word))
  proved require bar.night.glass.letters.is_empty()
    and bar.night.bottles.can_pour(Glass.spelling(word))
  proved require word_list.all.has(word) and is_typeable(word)
  claim succeeds and result

  spec start = bar.night
  letters = letters_of(word)
  spec drink = Glass.spelling(word)
  prove letters.size == word.size
  for at, letter in letters {
    // The glass holds the word so far, and the bottles are short by just that much.
    invariant bar.night.seat == start.seat and bar.night.glass.letters == letters[..at]
    invariant every ingredient: Ingredient {
      bar.night.bottles.left(ingredient)
        == start.bottles.left(ingredient) - drink.measures[..at].count(it => it == ingredient)
    }

    spec poured = bottle_for(letter)
    prove drink.measures[at] == poured
    prove bar.night.bottles.left(poured) > 0
    bar.play(:press(letter))
  }

  prove identical(bar.night.glass, drink)

  bar.play(:serve)
  bar.night.seat is :satisfied(_, _) and bar.menu.has(word)
}

// So the answer that comes with a guest's order can always be served.
pub fn the_answer_is_served(take bar: Bar) -> Bool {
  proved require bar.night.glass.letters.is_empty()
  proved require bar.night.seat is :waiting(wanted) and is_typeable(wanted.answer)
  claim succeeds and result

  :waiting(wanted) = copy bar.night.seat else return false
  a_right_word_is_served(bar, wanted.answer)
}

fn is_typeable(word: Str) -> Bool {
  1 <= word.size <= 8 and word.bytes.all(byte => 'a' <= byte <= 'z')
}

// The list is fixed, so this test settles the one thing that the proofs above take for granted.
expect word_list.all.all(is_typeable)
