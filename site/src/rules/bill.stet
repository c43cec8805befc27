// What a satisfied guest pays, in dollars.
import json { Json }

pub const new_word_bonus = 3
pub const clean_pour_bonus = 2
pub const hint_cost = 2
pub const tip = 2

pub data Bill {
  measures: Size,
  is_new_word: Bool,
  is_clean_pour: Bool,
  hints: Size,
  has_tip: Bool = false,
}

pub Bill is Json

// However many hints it took, a drink is worth a dollar.
pub fn Bill.total(self) -> Int {
  claim result >= 1
  claim result
    == max(@measures + 3 * Int(@is_new_word) + 2 * Int(@is_clean_pour) - 2 * @hints, 1)
      + 2 * Int(@has_tip)

  var total: Int = @measures - @hints * hint_cost
  if @is_new_word { total += new_word_bonus }
  if @is_clean_pour { total += clean_pour_bonus }
  max(total, 1) + if @has_tip { tip } else { 0 }
}

expect Bill { measures: 5, is_new_word: true, is_clean_pour: false, hints: 1 }.total() == 6
expect Bill { measures: 3, is_new_word: false, is_clean_pour: true, hints: 0 }.total() == 5
expect Bill { measures: 3, is_new_word: false, is_clean_pour: false, hints: 3 }.total() == 1

expect Bill { measures: 8, is_new_word: true, is_clean_pour: true, hints: 0, has_tip: true }.total()
  == 15
