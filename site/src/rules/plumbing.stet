// The six ingredients, and the keys that lead to each.
import json { Json }

pub type Letter = u8 where 'a' <= it <= 'z'

// These are in the order of the keyboard, from left to right.
pub type Ingredient = cherry | mango | lime | soda | violet | cream

pub Ingredient is Json

// Each bottle has a patch of neighboring keys. Every patch has one of a, e, y, u, i and o, so that
// no bottle is needed for every word.
pub table bottle_for(letter: Letter) -> Ingredient {
  'q' or 'w' or 'a' or 's' or 'z'        => :cherry
  'e' or 'r' or 'd' or 'x'               => :mango
  't' or 'y' or 'f' or 'g' or 'c' or 'v' => :lime
  'u' or 'h' or 'j' or 'b'               => :soda
  'i' or 'k' or 'n' or 'm'               => :violet
  'o' or 'p' or 'l'                      => :cream
}

// The letters that pour this ingredient, in alphabetical order.
pub fn Ingredient.letters(self) -> List<Letter> {
  letters_of("abcdefghijklmnopqrstuvwxyz").filter(letter => bottle_for(letter) == self)
}

// Leaves out anything that the typewriter has no key for.
pub fn letters_of(text: Str) -> List<Letter> {
  claim result.map(letter => u8(letter)) == text.bytes.filter(byte => 'a' <= byte <= 'z')

  text.bytes.filter_map(byte => Letter.of(byte))
}

pub fn spell(letters: [Letter]) -> Text {
  claim result.bytes == letters.map(letter => u8(letter))

  var text = ""
  for letter in letters { text.push(letter) }
  text
}
