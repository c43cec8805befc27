import ../fixtures { Save, menu_of }
import ./plumbing { letters_of }

// Serves this many guests, and turns the rest down.
fn Bar.play_night(edit self, served: Int) {
  while @night.seat is :waiting(wanted) {
    if @night.turn() < served {
      for letter in letters_of(wanted.answer) { @night.press(letter) }
      @serve()
    }

    @night.turn_down()
    @play(:call_next(5))
  }
}

test "five guests served earn the next night, and four don't" {
  served = each(4, 5)
  var bar = Bar()
  bar.play_night(served)
  takings = bar.night.takings()
  bar.open_again(1)
  bar.open_again(1)
  expect bar.night.number == served - 3 and bar.night.outcomes.is_empty()
  expect bar.best_takings == takings and bar.menu.size == served
}

test "a worse night leaves the best takings as they were" {
  var bar = Bar { ..Bar(), best_takings: 40 }
  bar.play_night(1)
  bar.open_again(1)
  expect bar.best_takings == 40
}

fn opened(save: Save) -> Bar { Bar.read(save.text()) else panic("its menu can be read") }

test "each night takes its own rent, even if nobody was served" {
  (number, rent) = each((1, 15), (2, 20), (3, 25), (4, 30), (5, 35), (6, 35), (1000, 35))
  var bar = Bar { night: Night(number, 1), safe: 100 }
  expect bar.rent_due() == rent
  bar.play_night(0)
  for move in [Move.call_next(1), :dump(1), :turn_down, :hint] { bar.play(move) }
  expect bar.safe == 100 - rent and bar.rent == :paid(rent) and bar.rent_due() is none
}

test "a top-up is sold at any time until the bar closes" {
  var bar = Bar { night: Night(5, 1), safe: 60 }
  bar.play(:hint)
  bar.play(:top_up(:lime))
  expect bar.night.hints == 1 and not bar.night.has_spilled
  bar.play(:turn_down)
  bar.play(:top_up(:lime))
  expect bar.safe == 50 and bar.night.bottles.left(:lime) == 18
  bar.play(:call_next(1))
  bar.play_night(0)
  expect bar.play(:top_up(:soda)) fails PurchaseRefusal.bar_closed
  expect bar.safe == 15 and bar.night.bottles.left(:soda) == 10
}

test "a top-up between guests keeps a dry bar open, even with the last of the rent money" {
  var bar = opened(Save { night: 5, levels: [0, 0, 0, 1, 0, 2], safe: 0 })
  for letter in letters_of("hop") { bar.play(:press(letter)) }
  bar.play(:serve)
  var dry = copy bar
  dry.play(:call_next(1))
  expect dry.night.seat is :closed

  // Cream alone spells LOOP and POOL.
  bar.play(:top_up(:cream))
  bar.play(:call_next(1))
  expect bar.night.seat is :waiting(wanted) and wanted.order.has_part(:cream)
  expect bar.safe == 3
}

test "the shop sells each thing once, for its price, and only while the bar is closed" {
  (ware, price) = each((Ware.cellar, 60), (:gramophone, 80), (:deed, 300))
  night = opened(Save { night: 2, seat: :closed }).night
  var bar = Bar { night, menu: menu_of(50), safe: price - 1 }
  expect bar.play(:buy(ware)) fails PurchaseRefusal.lacks(1, 0)
  bar.safe = 2 * price
  var open = Bar { ..bar, night: Night(2, 1) }
  expect open.play(:buy(ware)) fails PurchaseRefusal.shop_closed
  bar.play(:buy(ware))
  expect bar.play(:buy(ware)) fails PurchaseRefusal.owned(_)
  expect bar.safe == price and bar.owned == [ware]
}

test "with a cellar each night opens with two more measures, up to 20" {
  (number, stock) = each((1, 20), (2, 18), (3, 16), (4, 14), (5, 12), (6, 12))
  var bar = opened(Save { night: number, seat: :closed, safe: 0, owned: ["cellar"] })
  bar.play(:open_again(1))
  expect Ingredient.all.all(ingredient => bar.night.bottles.left(ingredient) == stock)
}

test "a guest whose hints were forgiven tips" {
  levels: List<Int> = [9, 9, 9, 1, 9, 9]
  var bar = opened(Save { night: 2, levels, safe: 0, owned: ["gramophone"] })
  for move in [Move.hint, :press('u'), :dump(1), :press('t'), :press('o'), :press('p'), :serve] {
    bar.play(move)
  }

  expect bar.safe == 3 + 3 + 2 and bar.night.takings() == 8
}

// What a player might do next. An answer is typed and served, and the rest are single moves.
type Step = answer | waste | slip | hint | give_up | go_on | top_up(Ingredient) | buy(Ware)

// The money, as README.md tells it. It shares no code with the bar, and only watches it.
data Ledger { safe: Int, owned: List<Ware> = [], is_short: Bool = false, is_clean: Bool = true }

fn Ledger.follow(edit self, before: Bar, move: Move, after: Bar) {
  night = before.night
  is_open = night.seat is not :closed
  match move {
    :serve => if after.night.guests_served() > night.guests_served() {
      bonuses = 3 * Int(not before.menu.has(night.word())) + 2 * Int(@is_clean)
      @safe += max(night.word().size + bonuses - 2 * night.hints, 1)
      if @owned.has(:gramophone) and night.hints == 0 { @safe += 2 }
    }
    :spoon(_) | :dump(_) => if after.night.word() != night.word() { @is_clean = false }
    :call_next(_) => @is_clean = true
    :top_up(bottle) => if is_open and @safe >= 5 and night.bottles.left(bottle) <= 16 { @safe -= 5 }
    :buy(ware) => {
      price = [60, 80, 300][Int(ware)]
      has_menu = ware != :deed or before.menu.size >= 50
      if not is_open and not @owned.has(ware) and @safe >= price and has_menu {
        @safe -= price
        @owned.push(ware)
      }
    }
    :open_again(_) => if not is_open {
      expect after.night.number == night.number + Int(night.guests_served() >= 5 and not @is_short)
      @is_short = false
      @is_clean = true
    }
    else => {}
  }

  if is_open and after.night.seat is :closed and not @owned.has(:deed) {
    rent = [15, 20, 25, 30, 35][min(night.number, 5) - 1]
    @is_short = @safe < rent
    if not @is_short { @safe -= rent }
  }
}

fn moves_for(step: Step, night: Night) -> List<Move> {
  match step {
    :answer => {
      :waiting(wanted) = night.seat else return []
      letters_of(wanted.answer).map(letter => Move.press(letter)) + [:serve, :call_next(3)]
    }
    :waste => letters_of("aetuio").map(letter => Move.press(letter)) + [:dump(4)]
    :slip => [:press('e'), :press('a'), :spoon(4), :spoon(4), :spoon(4)]
    :hint => [:hint]
    :give_up => [:turn_down, :call_next(5)]
    :go_on => [:open_again(6)]
    :top_up(bottle) => [:top_up(bottle)]
    :buy(ware) => [:buy(ware)]
  }
}

test "the money agrees with a plain ledger, with a reload after every move" (
  steps: [Step; 24],
  dollars: u8,
  is_rich: Bool,
  number: u8,
) {
  set_time_limit(3m)

  // The night is nearly over, so that most runs reach the rent and the shop.
  safe = if is_rich { 300 + Int(dollars) } else { Int(dollars % 40) }
  save = Save { night: 1 + number % 6, paid: [5, 5, 5, 5], missed: 2, menu: menu_of(49) }
  var bar = opened(Save { ..save, safe }), ledger = Ledger { safe }
  for step in steps {
    for move in moves_for(step, bar.night) {
      before = copy bar
      _ = bar.play(move) catch _ { expect bar == before }
      ledger.follow(before, move, bar)
      expect bar.safe == ledger.safe and bar.owned == ledger.owned
      expect Bar.read(json.encode(bar)) == bar
    }
  }
}
