// English's regular endings, so that the word lists need only each word's plain form.

// Makes "limes", "glasses" and "cherries".
pub fn with_s(word: Str) -> Text {
  if ends_in_consonant_and_y(word) { return "{without_last(word)}ies" }
  hisses = ["s", "x", "z", "ch", "sh"].any(ending => word.ends_with(ending))
  if hisses { "{word}es" } else { "{word}s" }
}

// Adds "ed", "er" or "est".
pub fn with_e_ending(word: Str, ending: Str) -> Text {
  if ends_in_consonant_and_y(word) { return "{without_last(word)}i{ending}" }
  if word.ends_with("e") { return "{without_last(word)}{ending}" }
  "{doubled_if_short(word)}{ending}"
}

pub fn with_ing(word: Str) -> Text {
  if word.ends_with("e") and not word.ends_with("ee") { return "{without_last(word)}ing" }
  "{doubled_if_short(word)}ing"
}

// A word of one syllable, with one vowel before its last letter, doubles that letter.
fn doubled_if_short(word: Str) -> Text {
  // The u of "quit" isn't a vowel.
  vowels = word.replace("qu", "q").bytes.count(is_vowel)
  last = word[word.size - 1]
  is_short = vowels == 1 and is_vowel(word[word.size - 2]) and last is not 'w' | 'x' | 'y'
  if is_short { "{word}{Char(last)}" } else { word }
}

fn is_vowel(letter: u8) -> Bool { letter is 'a' | 'e' | 'i' | 'o' | 'u' }

fn ends_in_consonant_and_y(word: Str) -> Bool {
  word.ends_with("y") and not is_vowel(word[word.size - 2])
}

fn without_last(word: Str) -> Str { word.first_bytes(word.size - 1) }

expect ["lime", "glass", "peach", "cherry", "tray"].map(with_s)
  == ["limes", "glasses", "peaches", "cherries", "trays"]

expect ["sip", "pour", "mix", "type", "dry", "visit"].map(word => with_e_ending(word, "ed"))
  == ["sipped", "poured", "mixed", "typed", "dried", "visited"]

expect ["shake", "see", "stir", "quit", "try"].map(with_ing)
  == ["shaking", "seeing", "stirring", "quitting", "trying"]
