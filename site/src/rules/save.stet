// Opens a save, which may be damaged or from before the game had a safe. This is a part of bar.stet
// so that it can put a Bar together from what it finds, which no other module can.
part of bar

import json { RawJson }
import ./night { NightNumber }

// A save that can't be read whole is read as these pieces, so that damage to one doesn't spread to
// the others. The savings are the safe and the wares.
data SaveWithoutSavings {
  night: Night,
  menu: List<Text> = [],
  best_takings: Int = 0,
  rent: Settlement? = none,
}

data SavedMenuAndBestTill { menu: List<Text>, best_takings: Int }
data SavedNightNumber { night: SavedNumber }
data SavedNumber { number: NightNumber }
data SavedSafe { safe: Size? }
data SavedWares { owned: List<RawJson> = [] }

SaveWithoutSavings is Json
SavedMenuAndBestTill is Json
SavedNightNumber is Json
SavedNumber is Json
SavedSafe is Json { null_is_none = false }
SavedWares is Json

// A night that can't be read starts over, so that the player loses nothing else. That can happen to
// an undamaged save too, if its order rests on a word that's been taken off the list.
pub fn Bar.read(saved: Str) -> Bar? {
  claim if json.try_decode<Bar>(saved) is some(whole) {
    result == if predates_safe(saved) { with_first_safe(whole) } else { whole }
  } else if json.try_decode<SaveWithoutSavings>(saved) is some(rest) {
    result is some(bar)
      and bar.night == rest.night
      and bar.menu == rest.menu
      and bar.best_takings == rest.best_takings
      and bar.rent == rest.rent
  } else if json.try_decode<SavedMenuAndBestTill>(saved) is some(kept) {
    result is some(bar) and bar.menu == kept.menu and bar.best_takings == kept.best_takings
  }

  // Whatever else has to be given up, the savings that can be read are kept.
  claim if json.try_decode<Bar>(saved) is none and result is some(bar) {
    bar.safe == (safe_in(saved) else 0) and bar.owned == wares_in(saved)
  }

  if json.try_decode<Bar>(saved) is some(whole) {
    return if predates_safe(saved) { with_first_safe(whole) } else { whole }
  }

  owned = wares_in(saved)
  rest =
    json.try_decode<SaveWithoutSavings>(saved) else (try started_over(saved, owned.has(:cellar)))
  Bar {
    night: rest.night,
    menu: rest.menu,
    best_takings: rest.best_takings,
    rent: rest.rent,
    safe: safe_in(saved) else 0,
    owned,
  }
}

// A save from before the safe opens with that night's takings in it, and owes no rent if it's
// closed.
fn with_first_safe(bar: Bar) -> Bar {
  claim identical(result, Bar { ..bar, safe: result.safe, rent: result.rent })
  claim result.safe == bar.night.takings()
  claim if bar.night.seat is :closed { result.rent == :paid(0) }

  rent: Settlement? = if bar.night.seat is :closed { :paid(0) } else { none }
  Bar { ..bar, safe: bar.night.takings(), rent }
}

fn started_over(saved: Str, has_cellar: Bool) -> SaveWithoutSavings? {
  kept = try json.try_decode<SavedMenuAndBestTill>(saved)
  number = json.try_decode<SavedNightNumber>(saved)?.night.number else 1
  SaveWithoutSavings {
    night: Night(number, 0, has_cellar: has_cellar),
    menu: kept.menu,
    best_takings: kept.best_takings,
  }
}

// What of a save can't be read. Without the menu and the best till, the whole game is lost.
pub type Loss = night | savings | night_and_savings | game

// What `Bar.read` has to give up of this save, if anything.
pub fn loss_in(saved: Str) -> Loss? {
  claim (result is none) == (json.try_decode<Bar>(saved) is not none)
  claim if Bar.read(saved) returns opened { (result == :game) == (opened is none) }

  // A player who's told that the menu is safe does have the one that was saved.
  claim if Bar.read(saved) returns opened {
    match result {
      some(:night | :night_and_savings) =>
        json.try_decode<SavedMenuAndBestTill>(saved) is some(kept) and opened?.menu == kept.menu
      some(:savings) => json.try_decode<SaveWithoutSavings>(saved) is some(rest)
        and opened?.menu == rest.menu
        and opened?.night == rest.night
      else => true
    }
  }

  if json.try_decode<Bar>(saved) is not none { return none }
  if json.try_decode<SaveWithoutSavings>(saved) is not none { return :savings }
  if json.try_decode<SavedMenuAndBestTill>(saved) is none { return :game }
  if are_savings_whole(saved) { :night } else { :night_and_savings }
}

// Whether the game was saved before it had a safe.
fn predates_safe(saved: Str) -> Bool {
  json.try_decode<SavedSafe>(saved) is some(found) and found.safe is none
}

// This is none if the safe is missing or damaged.
fn safe_in(saved: Str) -> Size? { (try json.try_decode<SavedSafe>(saved)).safe }

// One that's damaged doesn't cost the others.
fn wares_in(saved: Str) -> List<Ware> {
  claim every ware: Ware {
    result.has(ware)
      == (json.try_decode<SavedWares>(saved) is some(found)
        and any entry in found.owned { json.try_decode<Ware>(entry.text()) == ware })
  }

  found = json.try_decode<SavedWares>(saved) else return []
  found.owned.filter_map(ware => json.try_decode<Ware>(ware.text()))
}

fn are_savings_whole(saved: Str) -> Bool {
  json.try_decode<SavedSafe>(saved) is not none
    and json.try_decode<SavedWares>(saved)?.owned.size == wares_in(saved).size
}
