// Reads a player's savings, which are the safe and what the shop sold, apart from the rest of a
// save, so that damage to one doesn't spread to the other.
import json { Json, RawJson }
import ./shop { Ware }

data SavedSafe { safe: Size? }
data SavedWares { owned: List<RawJson> = [] }

SavedSafe is Json { null_is_none = false }
SavedWares is Json

// Whether the game was saved before it had a safe.
pub fn predates_safe(saved: Str) -> Bool {
  json.try_decode<SavedSafe>(saved) is some(found) and found.safe is none
}

// This is none if the safe is missing or damaged.
pub fn safe_in(saved: Str) -> Size? { (try json.try_decode<SavedSafe>(saved)).safe }

// One that's damaged doesn't cost the others.
pub fn wares_in(saved: Str) -> List<Ware> {
  claim every ware: Ware {
    result.has(ware)
      == (json.try_decode<SavedWares>(saved) is some(found)
        and any entry in found.owned { json.try_decode<Ware>(entry.text()) == ware })
  }

  found = json.try_decode<SavedWares>(saved) else return []
  found.owned.filter_map(ware => json.try_decode<Ware>(ware.text()))
}

pub fn are_savings_whole(saved: Str) -> Bool {
  json.try_decode<SavedSafe>(saved) is not none
    and json.try_decode<SavedWares>(saved)?.owned.size == wares_in(saved).size
}
