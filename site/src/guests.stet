// The regulars, and how each of them talks.
import ./rules/night { Night }

pub table Guest | title: Str        | opener: Str                   | closer: Str | thanks: Str {
  fox           | "Mr. Reynard"     | "Good evening. I'll have"     | "."         | "Devilishly good."
  rabbit        | "Miss Clover"     | "Quick, I'm late! Make it"    | "!"         | "Worth missing the train for!"
  owl           | "Professor Tawny" | "Precisely this, please:"     | "."         | "Full marks."
  bear          | "Big Ursula"      | "Long day. Give me"           | "."         | "That'll see me through winter."
  cat           | "Madame Minou"    | "Darling, I simply must have" | "."         | "I may actually purr."
  frog          | "Captain Ribbs"   | "Ahoy! Pour me"               | "."         | "Wetter than the pond!"
  pig           | "Mayor Trotter"   | "The town requires"           | "."         | "I declare it delicious."
  panda         | "Bao the Poet"    | "Tonight I am dreaming of"    | "."         | "The right word at last."
}

// Everyone comes once a night, and a different regular is first through the door each time.
pub fn guest_of(night: Night) -> Guest? {
  if night.seat is :closed { return none }
  Guest.all[(night.turn() + 3 * (night.number - 1)).floor_mod(Guest.all.size)]
}
