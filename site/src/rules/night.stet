// One night at the bar: the bottles, the glass, and one guest after another.
import json { Json }
import ./bill { Bill }
import ./bottles { Bottles }
import ./glass { Glass }
import ./ideas { ideas_for }
import ./order { Order }
import ./plumbing { Ingredient, Letter, bottle_for, spell }
import ./request { Request, can_be_made, is_dry, is_fair }
import ./shop { cellar_measures, top_up_measures }
import ./word_list

pub const guests_a_night = 8
pub const bottle_capacity = 20

// A guest stays on the stool after being served or turned down, until the next is called.
pub type Seat = waiting(Request) | satisfied(Order, Bill) | turned_down(Request) | closed

pub type Outcome = served(word: Text, paid: Int) | missed(answer: Text)

// Each move that can be refused has its own reasons.
pub type LetterRefusal = nobody_waiting | glass_full | bottle_empty(Ingredient)
pub type SpoonRefusal = nobody_waiting | glass_empty | all_shaken
pub type HintRefusal = | out_of_reach
pub type DrinkRefusal = nobody_waiting | glass_empty | not_a_word | wrong_drink

pub type NightNumber = Size where it >= 1

pub type Night {
  pub readonly number: Int,
  pub readonly bottles: Bottles,
  pub readonly glass: Glass = Glass(),
  pub readonly seat: Seat,
  pub readonly outcomes: List<Outcome> = [],
  pub readonly hints: Size = 0,
  pub readonly has_spilled: Bool = false,
}
  // Whenever a fresh glass is set down, the order can be made from what's left in the bottles.
  claim if @seat is :waiting(wanted) and @glass.is_empty() {
    @bottles.can_pour(Glass.spelling(wanted.answer))
  }
  // A guest is satisfied only by a listed word that fills the order.
  claim if @seat is :satisfied(order, _) {
    order.is_filled_by(@glass) and word_list.has(spell(@glass.letters))
  }
  claim @glass.size() <= word_list.longest
  // There's never a ninth guest, and none pays more than a full glass with both bonuses and a tip.
  claim @outcomes.size + Int(@seat is :waiting(_)) <= 8
  claim every outcome in @outcomes {
    if outcome is :served(_, paid) { 1 <= paid <= 15 }
  }
  claim NightNumber.of(@number) is not none

pub Seat is Json
pub Outcome is Json
pub Night is Json

// How many measures each bottle starts with, if there's no cellar.
pub table opening_stock(night: Int) -> Size {
  1    => bottle_capacity
  2    => 16
  3    => 14
  4    => 12
  else => 10
}

// Up to the fifth night, each has less in the bottles than the one before.
claim every night in 1..5 { opening_stock(night + 1) < opening_stock(night) }

pub fn Night.new(number: NightNumber, luck: Int, has_cellar: Bool = false) -> Night {
  claim identical(result, Night { number, bottles: result.bottles, seat: result.seat })
  claim every ingredient: Ingredient {
    result.bottles.left(ingredient) == min(opening_stock(number) + 2 * Int(has_cellar), 20)
  }

  claim result.seat is :waiting(_) or (result.seat is :closed and is_dry(result.bottles))
  claim is_fairly_seated(result.seat, number, 0, result.bottles, luck)

  extra = if has_cellar { cellar_measures } else { 0 }
  bottles = Bottles.filled(min(opening_stock(number) + extra, bottle_capacity))
  Night { number, bottles, seat: seat_guest(number, 0, bottles, luck) }
}

// The order is within the night's limits on answers, unless none that the guest thought of was.
spec fn is_fairly_seated(seat: Seat, night: Int, turn: Size, bottles: Bottles, luck: Int) -> Bool {
  (seat is :waiting(wanted) and is_fair(wanted.order, night, bottles))
    or every idea in ideas_for(night, turn, bottles, luck) { not is_fair(idea, night, bottles) }
}

fn seat_guest(night: Int, turn: Size, bottles: Bottles, luck: Int) -> Seat {
  claim match result {
    :waiting(wanted) => bottles.can_pour(Glass.spelling(wanted.answer))
    :closed => is_dry(bottles)
    else => false
  }

  claim is_fairly_seated(result, night, turn, bottles, luck)

  ideas = ideas_for(night, turn, bottles, luck)
  if Request.choose(ideas, night, bottles) is some(wanted) { :waiting(wanted) } else { :closed }
}

pub fn Night.word(self) -> Text {
  claim result.bytes == @glass.letters.map(letter => u8(letter))

  spell(@glass.letters)
}

pub fn Night.takings(self) -> Int {
  @outcomes.sum(outcome => if outcome is :served(_, paid) { paid } else { 0 })
}

pub fn Night.guests_served(self) -> Size { @outcomes.count(outcome => outcome is :served(_, _)) }

// Which of the night's guests is on the stool, counted from 0.
pub fn Night.turn(self) -> Int {
  if @seat is :waiting(_) { @outcomes.size } else { @outcomes.size - 1 }
}

pub fn Night.press(edit self, letter: Letter) {
  spec poured = bottle_for(letter)
  spec before = old self
  claim succeeds
    == (before.seat is :waiting(_)
      and before.glass.size() < word_list.longest
      and before.bottles.left(poured) > 0)
  claim if fails { identical(self, before) }

  // Exactly one measure leaves that letter's bottle and lands in the glass.
  claim if succeeds { @glass.measures == before.glass.measures + [poured] }
  claim if succeeds { @bottles.left(poured) == before.bottles.left(poured) - 1 }
  claim every other: Ingredient {
    other == poured or @bottles.left(other) == before.bottles.left(other)
  }

  claim @glass.shaken >= before.glass.shaken
  claim if succeeds { @glass.letters == before.glass.letters + [letter] }
  claim identical(self, Night { ..before, bottles: @bottles, glass: @glass })

  if @seat is not :waiting(_) { fail LetterRefusal.nobody_waiting }
  if @glass.size() == word_list.longest { fail LetterRefusal.glass_full }
  if @bottles.left(bottle_for(letter)) == 0 { fail LetterRefusal.bottle_empty(bottle_for(letter)) }
  @bottles.draw(bottle_for(letter))
  @glass.pour(letter)
}

// What becomes of a waiting guest's order and hints when the glass is emptied, by a dump or by the
// spoon.
spec fn is_right_after_emptying(before: Night, after: Night, luck: Int) -> Bool {
  :waiting(asked) = before.seat else return true

  // Both stand while the hinted word can be poured.
  if after.bottles.can_pour(Glass.spelling(asked.answer)) {
    return after.seat == before.seat and after.hints == before.hints
  }

  // Otherwise the hints are forgiven, and the order stands if any other listed word can fill it.
  if after.hints != 0 { return false }
  if can_be_made(asked.order, after.bottles) {
    return after.seat is :waiting(kept) and kept.order == asked.order
  }

  // A new order is held to the limits, as a new guest's is. The bar closes only if it's dry.
  (after.seat is :waiting(_) or (after.seat is :closed and is_dry(after.bottles)))
    and is_fairly_seated(after.seat, after.number, after.outcomes.size, after.bottles, luck)
}

// Pours the whole glass away. If that wasted what the order needed, the guest orders again.
pub fn Night.dump(edit self, luck: Int) {
  spec before = old self
  claim if before.seat is :waiting(_) and not before.glass.letters.is_empty() {
    @glass.letters.is_empty() and @has_spilled
  } else {
    identical(self, before)
  }

  claim identical(@bottles, before.bottles)
  claim @number == before.number and @outcomes == before.outcomes
  claim is_right_after_emptying(before, self, luck)

  :waiting(wanted) = @seat else return
  if @glass.is_empty() { return }
  seat: Seat = if @bottles.can_pour(Glass.spelling(wanted.answer)) {
    :waiting(wanted)
  } else {
    @hints = 0
    match Request.find(wanted.order, @bottles) {
      some(kept) => :waiting(kept)
      none => seat_guest(@number, @outcomes.size, @bottles, luck)
    }
  }

  @seat = seat
  @glass = Glass()
  @has_spilled = true
}

// Throws away the top measure. Taking the last one is a dump, so the guest may order again.
pub fn Night.spoon(edit self, luck: Int) {
  spec before = old self
  spec left = before.glass.letters.size - 1
  claim succeeds == (before.seat is :waiting(_) and before.glass.shaken <= left)
  claim if fails { identical(self, before) }

  // Just the top letter and its measure go, and that's a spill. No bottle gets the measure back.
  claim if succeeds {
    @glass.letters == before.glass.letters[..left]
      and @glass.measures == before.glass.measures[..left]
      and @has_spilled
  }

  claim @glass.shaken == before.glass.shaken and identical(@bottles, before.bottles)
  claim @number == before.number and @outcomes == before.outcomes

  // While there's something in the glass, the order and the hints stand.
  claim if succeeds and left > 0 {
    identical(self, Night { ..before, glass: @glass, has_spilled: true })
  }

  claim if succeeds and left == 0 { is_right_after_emptying(before, self, luck) }

  if @seat is not :waiting(_) { fail SpoonRefusal.nobody_waiting }
  if @glass.is_empty() { fail SpoonRefusal.glass_empty }
  if not @glass.can_spoon() { fail SpoonRefusal.all_shaken }
  if @glass.size() == 1 {
    @dump(luck)
  } else {
    @glass.spoon()
    @has_spilled = true
  }
}

// Returns what the guest pays.
pub fn Night.serve(
  edit self,
  edit menu: List<Text>,
  has_gramophone: Bool = false,
) -> ignorable Int {
  spec before = old self
  claim succeeds
    == (before.seat is :waiting(asked)
      and not before.glass.is_empty()
      and word_list.has(before.word())
      and asked.order.is_filled_by(before.glass))
  claim if fails { identical(self, before) and menu == old menu }
  claim if succeeds { @seat is :satisfied(_, _) and menu.has(before.word()) }
  claim menu == old menu
    or (menu == old menu + [before.word()] and not (old menu).has(before.word()))
  claim identical(@glass, before.glass) and identical(@bottles, before.bottles)

  :waiting(wanted) = @seat else fail DrinkRefusal.nobody_waiting
  word = @word()
  if @glass.is_empty() { fail DrinkRefusal.glass_empty }
  if not word_list.has(word) { fail DrinkRefusal.not_a_word }
  if not wanted.order.is_filled_by(@glass) { fail DrinkRefusal.wrong_drink }

  bill = Bill {
    measures: @glass.size(),
    is_new_word: not menu.has(word),
    is_clean_pour: not @has_spilled,
    hints: @hints,
    has_tip: has_gramophone and @hints == 0,
  }

  if bill.is_new_word { menu.push(word) }
  @outcomes.push(:served(word, bill.total()))
  @seat = :satisfied(wanted.order, bill)
  bill.total()
}

pub spec fn differ_only_in_bottles(before: Night, after: Night) -> Bool {
  identical(after, Night { ..before, bottles: after.bottles })
}

// The order, the glass and the hints all stay as they are.
pub fn Night.top_up(edit self, ingredient: Ingredient) {
  spec before = old self
  claim differ_only_in_bottles(before, self)
  claim every other: Ingredient {
    @bottles.left(other) == before.bottles.left(other) + 4 * Int(other == ingredient)
  }

  @bottles.add(ingredient, top_up_measures)
}

// Whether some of the answer is still hidden. That hint may yet be refused.
pub fn Night.has_hints_left(self) -> Bool {
  @seat is :waiting(wanted) and @hints < wanted.answer.size
}

// Whether the player could still finish this word with no top-up. They type on from the letters
// that they keep, which are none after a dump, and at least the blend after the spoon.
pub spec fn is_within_reach(word: Str, night: Night) -> Bool {
  drink = Glass.spelling(word)
  any kept in 0..=min(night.glass.letters.size, drink.letters.size) {
    (kept == 0 or kept >= night.glass.shaken)
      and night.glass.letters[..kept] == drink.letters[..kept]
      and every ingredient: Ingredient {
        drink.measures[kept..].count(it => it == ingredient) <= night.bottles.left(ingredient)
      }
  }
}

// The more letters are kept, the less there is to pour, so this tries only the most that can be.
pub fn Night.can_finish(self, word: Str) -> Bool {
  claim result == is_within_reach(word, self)

  drink = Glass.spelling(word)
  var right = 0
  while right < min(@glass.size(), drink.size()) and @glass.letters[right] == drink.letters[right] {
    invariant 0 <= right <= min(@glass.letters.size, drink.letters.size)
    invariant @glass.letters[..right] == drink.letters[..right]

    right += 1
  }

  kept = if right >= @glass.shaken { right } else { 0 }
  rest = Glass.typed(drink.letters[kept..])
  prove rest.measures == drink.measures[kept..]

  prove every fewer in 0..=kept {
    every ingredient: Ingredient {
      drink.measures[kept..].count(it => it == ingredient)
        <= drink.measures[fewer..].count(it => it == ingredient)
    }
  }

  @bottles.can_pour(rest)
}

// Gives away one more letter of the answer.
pub fn Night.hint(edit self) {
  spec before = old self
  spec has_more = before.seat is :waiting(asked) and before.hints < asked.answer.size

  // A hint that's left to give is sold just when its word is within reach.
  spec is_reachable = before.seat is :waiting(hinted) and is_within_reach(hinted.answer, before)
  claim @hints == if has_more and is_reachable { before.hints + 1 } else { before.hints }
  claim fails == (has_more and not is_reachable)
  claim identical(self, Night { ..before, hints: @hints })

  if not @has_hints_left() { return }
  if @seat is :waiting(wanted) and not @can_finish(wanted.answer) { fail HintRefusal.out_of_reach }
  @hints += 1
}

// Gives up on the guest. The glass is poured away, and nothing goes back in the bottles.
pub fn Night.turn_down(edit self) {
  spec before = old self
  claim if before.seat is :waiting(asked) {
    @seat == :turned_down(asked)
      and @outcomes == before.outcomes + [:missed(asked.answer)]
      and @glass.letters.is_empty()
  } else {
    identical(self, before)
  }

  claim identical(self, Night { ..before, seat: @seat, outcomes: @outcomes, glass: @glass })

  :waiting(wanted) = @seat else return
  @outcomes.push(:missed(wanted.answer))
  @seat = :turned_down(wanted)
  @glass = Glass()
}

pub fn Night.call_next(edit self, luck: Int) {
  spec before = old self
  spec is_finished = before.seat is :satisfied(_, _) | :turned_down(_)
  claim if not is_finished { identical(self, before) }

  // A new guest starts with a fresh glass and a clean bill, so the type's first claim covers their
  // order.
  claim if is_finished {
    identical(self, Night {
      number: before.number,
      bottles: before.bottles,
      seat: @seat,
      outcomes: before.outcomes,
    })
  }

  // The bar closes after eight guests, and earlier only if no listed word can be poured.
  claim if is_finished {
    if @outcomes.size >= 8 {
      @seat is :closed
    } else {
      @seat is :waiting(_) or (@seat is :closed and is_dry(@bottles))
    }
  }

  claim if is_finished and @outcomes.size < 8 {
    is_fairly_seated(@seat, @number, @outcomes.size, @bottles, luck)
  }

  if @seat is :waiting(_) | :closed { return }
  seat: Seat = if @outcomes.size >= guests_a_night {
    :closed
  } else {
    seat_guest(@number, @outcomes.size, @bottles, luck)
  }

  self = Night { number: @number, bottles: @bottles, seat, outcomes: @outcomes }
}
