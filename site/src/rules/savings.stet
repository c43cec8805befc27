// Reads a player's savings apart from the rest of a save, so that damage to one doesn't spread to
// the other.
import json { Json }

data SavedSafe { safe: Size? }

SavedSafe is Json { null_is_none = false }

// Whether the game was saved before it had a safe.
pub fn predates_safe(saved: Str) -> Bool {
  json.try_decode<SavedSafe>(saved) is some(found) and found.safe is none
}

// This is none if the safe is missing or damaged.
pub fn safe_in(saved: Str) -> Size? { (try json.try_decode<SavedSafe>(saved)).safe }

pub fn are_savings_whole(saved: Str) -> Bool { json.try_decode<SavedSafe>(saved) is not none }
