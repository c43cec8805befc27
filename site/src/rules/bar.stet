// All that's kept from one visit to the next, and the moves that change it.
import json { Json }
import ./bill { Bill }
import ./night { Night, bottle_capacity, differ_only_in_bottles, is_within_reach, opening_stock }
import ./plumbing { Ingredient, Letter, bottle_for }
import ./rent { Settlement, rent_for }
import ./request { is_dry }
import ./shop { PurchaseRefusal, Ware, top_up_measures, top_up_price }
import ./word_list

part save

pub const guests_to_move_on = 5

// Other modules can't write any of this, so the claims on `play` cover every change to it.
pub type Bar {
  pub readonly night: Night,
  pub readonly menu: List<Text> = [],
  pub readonly best_takings: Int = 0,
  pub readonly safe: Size = 0,
  pub readonly owned: List<Ware> = [],
  // How tonight's rent was settled, once the bar has closed. It's none if no rent was asked.
  pub readonly rent: Settlement? = none,
}

pub Bar is Json

// The first order is the same for everyone, so it needs no luck.
pub fn Bar.new() -> Bar { Bar { night: Night(1, 0) } }

// All that a player can do. Those that may bring a new order need some luck to choose it by.
pub type Move =
  | press(Letter)
  | spoon(luck: Int)
  | dump(luck: Int)
  | hint
  | serve
  | turn_down
  | call_next(luck: Int)
  | open_again(luck: Int)
  | top_up(Ingredient)
  | buy(Ware)

// Each move has claims of its own. These are the harms that none may do, even one that's added
// later.
pub fn Bar.play(edit self, move: Move) {
  spec before = old @night
  spec is_new_night = move is :open_again(_) and before.seat is :closed
  claim if fails { identical(self, old self) }

  // Within a night, only a top-up adds to a bottle, and only a letter takes anything out.
  claim is_new_night or every ingredient: Ingredient {
    before.bottles.left(ingredient) - @night.bottles.left(ingredient)
      == Int(succeeds and move is :press(letter) and bottle_for(letter) == ingredient)
        - 4 * Int(succeeds and move == :top_up(ingredient))
  }

  // Only a letter adds to the glass, and only the spoon takes a part of it, which is the top
  // measure. The rest stays, and stays shaken, until all of it goes.
  claim if succeeds and move is :press(letter) {
    @night.glass.letters == before.glass.letters + [letter]
      and @night.glass.shaken >= before.glass.shaken
  } else if succeeds and move is :spoon(_) {
    before.glass.letters.starts_with(@night.glass.letters)
      and @night.glass.letters.size == before.glass.letters.size - 1
      and @night.glass.shaken == before.glass.shaken
  } else {
    @night.glass.letters.is_empty() or identical(@night.glass, before.glass)
  }

  // No move gets a measure back out of a blend, short of emptying the glass.
  claim @night.glass.measures.is_empty()
    or (@night.glass.shaken >= before.glass.shaken
      and @night.glass.measures.starts_with(before.glass.measures[..before.glass.shaken]))

  // Nothing that's been earned is taken away, and only serving earns anything.
  claim @menu == old @menu or (move is :serve and @menu == old @menu + [before.word()])
  claim is_new_night or @night.outcomes.starts_with(before.outcomes)
  claim is_new_night or move is :serve or @night.takings() == before.takings()
  claim @night.number >= before.number and @best_takings >= old @best_takings
  claim is_new_night or (@night.number == before.number and @best_takings == old @best_takings)

  // Nobody is charged for a hint that they didn't ask for, or whose word they can't finish.
  claim @night.hints <= before.hints
    or (move is :hint
      and @night.seat is :waiting(wanted)
      and is_within_reach(wanted.answer, @night))

  // The safe changes only by a bill, the rent or a purchase.
  claim if succeeds {
    @safe
      == old @safe + earned(before, @night, move) - rent_taken(old self, @night) - price_of(move)
  }

  // Only buying a thing gets it, and nothing takes it away.
  claim @owned == if succeeds and move is :buy(ware) { old @owned + [ware] } else { old @owned }

  // The rent is settled as the bar closes, whichever move closes it, and then stays settled.
  spec rent = rent_asked(old self)
  claim @rent
    == if is_new_night {
      none
    } else if not closes(before, @night) or (old @owned).has(:deed) {
      old @rent
    } else if old @safe >= rent {
      :paid(rent)
    } else {
      :short_by(rent - old @safe)
    }

  // Nobody loses what they've bought or gets it twice, and no bottle is filled past the brim.
  claim every ware: Ware {
    (old @owned).count(it => it == ware)
      <= @owned.count(it => it == ware)
      <= max((old @owned).count(it => it == ware), 1)
  }

  claim every ingredient: Ingredient {
    @night.bottles.left(ingredient) <= max(before.bottles.left(ingredient), 20)
  }

  // Money never goes for nothing. It buys a thing or some measures, or pays a rent that was owed.
  claim @safe >= old @safe
    or @owned.size > old @owned.size
    or (any ingredient: Ingredient {
      not is_new_night and @night.bottles.left(ingredient) > before.bottles.left(ingredient)
    })
    or (before.seat is not :closed and @rent == :paid(old @safe - @safe) and not @owned.has(:deed))

  rent_due = @rent_due()
  match move {
    :press(letter) => @night.press(letter)
    :spoon(luck) => @night.spoon(luck)
    :dump(luck) => @night.dump(luck)
    :hint => @night.hint()
    :serve => @serve()
    :turn_down => @night.turn_down()
    :call_next(luck) => @night.call_next(luck)
    :open_again(luck) => @open_again(luck)
    :top_up(ingredient) => @top_up(ingredient)
    :buy(ware) => @buy(ware)
  }

  if rent_due is some(due) and @night.seat is :closed { @settle(due) }
}

spec fn price_of(move: Move) -> Int {
  match move {
    :top_up(_) => 5
    :buy(:cellar) => 60
    :buy(:gramophone) => 80
    :buy(:deed) => 300
    else => 0
  }
}

spec fn closes(before: Night, after: Night) -> Bool {
  before.seat is not :closed and after.seat is :closed
}

spec fn rent_asked(bar: Bar) -> Int {
  if bar.owned.has(:deed) { 0 } else { min(10 + 5 * bar.night.number, 35) }
}

spec fn rent_taken(before: Bar, after: Night) -> Int {
  rent = rent_asked(before)
  if closes(before.night, after) and before.safe >= rent { rent } else { 0 }
}

// What a move added to the till.
spec fn earned(before: Night, after: Night, move: Move) -> Int {
  if move is :serve { after.takings() - before.takings() } else { 0 }
}

fn Bar.serve(edit self) {
  spec before = old @night
  spec word = before.word()
  spec is_new_word = not (old @menu).has(word)

  // A drink is taken just when it's a listed word that fills the order.
  claim succeeds
    == (before.seat is :waiting(asked)
      and not before.glass.letters.is_empty()
      and word_list.all.has(word)
      and asked.order.is_filled_by(before.glass))
  claim if fails { identical(self, old self) }

  // The word goes on the menu unless it's there already, and nothing comes off.
  claim if succeeds {
    @menu == if is_new_word { old @menu + [word] } else { old @menu }
  }

  // The guest pays once, for this drink.
  spec bill = Bill {
    measures: before.glass.letters.size,
    is_new_word,
    is_clean_pour: not before.has_spilled,
    hints: before.hints,
    has_tip: (old @owned).has(:gramophone) and before.hints == 0,
  }

  claim if succeeds and before.seat is :waiting(asked) {
    @night.seat == :satisfied(asked.order, bill)
      and @night.outcomes == before.outcomes + [:served(word, bill.total())]
      and @safe == old @safe + bill.total()
  }

  claim identical(@night.bottles, before.bottles) and identical(@night.glass, before.glass)
  claim @night.number == before.number and @best_takings == old @best_takings

  @safe += @night.serve(edit @menu, has_gramophone: @owned.has(:gramophone))
}

// Why this bottle can't be topped up now, if it can't.
pub fn Bar.top_up_refusal(self, ingredient: Ingredient) -> PurchaseRefusal? {
  if @night.seat is :closed { return :bar_closed }
  if @night.bottles.left(ingredient) > bottle_capacity - top_up_measures {
    return :overflows(ingredient)
  }

  if @safe < top_up_price { return :lacks(top_up_price - @safe, 0) }
  none
}

fn Bar.top_up(edit self, ingredient: Ingredient) {
  spec before = old self
  claim succeeds
    == (before.night.seat is not :closed
      and before.night.bottles.left(ingredient) + 4 <= 20
      and before.safe >= 5)

  // Only that bottle and the safe change.
  claim if fails {
    identical(self, before)
  } else {
    identical(self, Bar { ..before, night: @night, safe: @safe }) and @safe == before.safe - 5
  }

  claim differ_only_in_bottles(before.night, @night)
  claim every other: Ingredient {
    @night.bottles.left(other)
      == before.night.bottles.left(other) + 4 * Int(succeeds and other == ingredient)
  }

  if @top_up_refusal(ingredient) is some(refusal) { fail refusal }
  @safe -= top_up_price
  @night.top_up(ingredient)
}

// Why the shop won't sell this now, if it won't.
pub fn Bar.shop_refusal(self, ware: Ware) -> PurchaseRefusal? {
  if @night.seat is not :closed { return :shop_closed }
  if @owned.has(ware) { return :owned(ware) }
  dollars = max(ware.price - @safe, 0)
  drinks = max(ware.drinks - @menu.size, 0)
  if dollars > 0 or drinks > 0 { :lacks(dollars, drinks) } else { none }
}

fn Bar.buy(edit self, ware: Ware) {
  spec before = old self
  spec price = price_of(:buy(ware))
  claim succeeds
    == (before.night.seat is :closed
      and not before.owned.has(ware)
      and before.safe >= price
      and (ware != :deed or before.menu.size >= 50))

  claim identical(self, Bar { ..before, safe: @safe, owned: @owned })
  claim if succeeds {
    @safe == before.safe - price and @owned == before.owned + [ware]
  }

  claim if fails { identical(self, before) }

  if @shop_refusal(ware) is some(refusal) { fail refusal }
  @safe -= ware.price
  @owned.push(ware)
}

// Tonight's rent, until it's been settled.
pub fn Bar.rent_due(self) -> Size? {
  if @night.seat is :closed or @owned.has(:deed) { none } else { rent_for(@night.number) }
}

fn Bar.settle(edit self, rent: Size) {
  if @safe < rent {
    @rent = :short_by(rent - @safe)
    return
  }

  @safe -= rent
  @rent = :paid(rent)
}

// Refills the bottles, once the night before is over.
fn Bar.open_again(edit self, luck: Int) {
  spec before = old @night
  claim @menu == old @menu
  claim if before.seat is not :closed { identical(self, old self) }

  // Five guests served and the rent earn the next night. Otherwise the same night is played again.
  spec is_short = (old @rent) is some(:short_by(_))
  spec served = before.outcomes.count(outcome => outcome is :served(_, _))
  claim if before.seat is :closed {
    @night.number == if served >= 5 and not is_short { before.number + 1 } else { before.number }
  }

  claim if before.seat is :closed {
    @night.outcomes.is_empty()
      and @night.glass.letters.is_empty()
      and @night.hints == 0
      and not @night.has_spilled
      and (@night.seat is :waiting(_) or is_dry(@night.bottles))
      and every ingredient: Ingredient {
        @night.bottles.left(ingredient)
          == min(opening_stock(@night.number) + 2 * Int(@owned.has(:cellar)), 20)
      }
  }

  spec takings = before.outcomes.sum(outcome => if outcome is :served(_, paid) { paid } else { 0 })
  claim if before.seat is :closed { @best_takings == max(old @best_takings, takings) }

  if @night.seat is not :closed { return }
  @best_takings = max(@best_takings, @night.takings())
  @night = Night(@next_night(), luck, has_cellar: @owned.has(:cellar))
  @rent = none
}

// The player only moves on after a night when most guests got their drink, and the rent was met.
pub fn Bar.next_night(self) -> Int {
  if @rent is some(:short_by(_)) { return @night.number }
  if @night.guests_served() >= guests_to_move_on { @night.number + 1 } else { @night.number }
}
