// What the page says when something doesn't go as the player hoped, and when it stops saying it.
import ./rules/bar { Loss }
import ./rules/glass { Glass }
import ./rules/night { DrinkRefusal, LetterRefusal, Night, SpoonRefusal, bottle_capacity }
import ./rules/order { Order }
import ./rules/shop { PurchaseRefusal }

pub type Remark =
  | save_damaged(Loss)
  // Why any move but a hint was refused.
  | refusal(Text)
  | hint_refused
  | hints_forgiven
  | new_order

// All that can end a remark. The help, the sound's switch and the passing of time end none.
pub type Cue =
  // A letter, the spoon, a dump, Enter, Give up or a top-up is about to be tried.
  | move
  // Dump was struck with nothing to dump.
  | idle_dump
  | hint_sold
  | hint_refused
  // The shop has sold something, or refused to.
  | purchase
  | other_tab_saved

pub table is_ended(remark: Remark, cue: Cue) -> Bool {
  // Any key ends this, even one that does nothing else.
  :save_damaged(_) | :idle_dump               => true
  // This is the only remark that a hint makes untrue.
  :hints_forgiven  | :hint_sold               => true
  _                | :idle_dump or :hint_sold => false
  // Every other cue ends every remark.
  _                | _                        => true
}

pub fn Remark.text(self) -> Text {
  match self {
    :save_damaged(loss) => on_loss(loss)
    :refusal(reason) => reason
    :hint_refused => "No hint, since too little is left to finish its word. Empty the glass or buy a top-up to go on."
    :hints_forgiven => "The hinted word can't be poured now, so those hints are free."
    :new_order => "There's too little left for that order, so here's a new one."
  }
}

const nobody_waiting = "Nobody is waiting for a drink. Press Enter to go on."
const start_over = "Dump it (Delete) to start over."

table on_loss(loss: Loss) -> Str {
  :night             => "Your saved night couldn't be read, so it starts over. Your menu is safe."
  :savings           => "Some of your savings couldn't be read, and are lost. Your menu is safe."
  :night_and_savings => "Your saved night starts over, and some savings are lost, since they couldn't be read. Your menu is safe."
  :game              => "Your saved game couldn't be read, so this is a new one."
}

pub fn on_letter(refusal: LetterRefusal) -> Text {
  match refusal {
    :nobody_waiting => nobody_waiting
    :glass_full => "The glass is full. Serve it or dump it."
    :bottle_empty(ingredient) => "The {ingredient.name} bottle is empty."
  }
}

pub fn on_spoon(refusal: SpoonRefusal) -> Text {
  match refusal {
    :nobody_waiting => nobody_waiting
    :glass_empty => "The glass is empty, so there's nothing for the spoon to take."
    :all_shaken => "The spoon can't take back what's been shaken. {start_over}"
  }
}

pub fn on_purchase(refusal: PurchaseRefusal) -> Text {
  match refusal {
    :bar_closed => "The bar has closed, so it's too late for a top-up."
    :overflows(ingredient) => "A top-up would take the {ingredient.name} over {bottle_capacity}."
    :shop_closed => "The shop is open only while the bar is closed."
    :owned(ware) => "The {ware.name} is already yours."
    :lacks(dollars, drinks) => "You need {shortfall(dollars, drinks)}."
  }
}

fn shortfall(dollars: Int, drinks: Int) -> Text {
  var wants = List<Text>()
  if dollars > 0 { wants.push("${dollars} more in the safe") }
  if drinks > 0 {
    wants.push("{drinks.with_noun("more drink", "more drinks")} on the menu")
  }

  wants.join(" and ")
}

pub fn on_drink(refusal: DrinkRefusal, night: Night) -> Text {
  :waiting(wanted) = night.seat else return ""
  match refusal {
    :nobody_waiting => ""
    :glass_empty => "The glass is empty. Type a word to pour."
    :not_a_word =>
      "{night.word().upper_ascii()} isn't in the bar's word list. {way_out(night.glass)}"
    :wrong_drink => "{complaint(wanted.order, night.glass)} {way_out(night.glass)}"
  }
}

fn way_out(glass: Glass) -> Str {
  if glass.can_spoon() {
    "Spoon out a letter (Backspace), or dump it all (Delete)."
  } else {
    start_over
  }
}

fn complaint(order: Order, glass: Glass) -> Text {
  if order.stray_in(glass) is some(stray) {
    if order.topping == stray { return "The {stray.name} goes only on top." }
    return "There's {stray.name} in it, which wasn't ordered."
  }

  if order.topping is some(top) and not order.has_topping(glass) {
    return "It needs {top.name} on top."
  }

  if not order.has_ratio(glass) {
    poured = order.parts.map(
      part => "{order.amount_in_body(glass, part.ingredient)} {part.ingredient.name}"
    )
    return "That's {poured.join(" to ")}, but the order is {ratio(order)}."
  }

  if order.style == :shaken {
    return "It isn't all shaken. A doubled letter shakes what's been poured so far."
  }

  if glass.shaken > 0 {
    "It's been shaken, so the layers are gone."
  } else {
    "The layers are in the wrong order."
  }
}

pub fn ratio(order: Order) -> Text { order.parts.map(part => "{part.count}").join(" : ") }

pub fn on_spill(before: Night, after: Night) -> Remark? {
  :waiting(was) = before.seat else return none
  :waiting(now) = after.seat else return none
  if was.order != now.order { return :new_order }
  if before.hints > after.hints { :hints_forgiven } else { none }
}
