// The built-in list of words. It's put together when the page is built.
import ./endings { with_e_ending, with_ing, with_s }

// This is also how many measures a glass holds.
pub const longest = 8

const nouns: Str = embed "words/nouns.txt"
const verbs: Str = embed "words/verbs.txt"
const irregular_verbs: Str = embed "words/irregular_verbs.txt"
const adjectives: Str = embed "words/adjectives.txt"
const others: Str = embed "words/others.txt"

// These are taken as answers too, but no order is thought up from them.
const more_nouns: Str = embed "words/more_nouns.txt"
const more_verbs: Str = embed "words/more_verbs.txt"
const more_adjectives: Str = embed "words/more_adjectives.txt"
const more_others: Str = embed "words/more_others.txt"

// Well-known words in their plain forms, which guests think of first.
pub const everyday: List<Text> =
  tidy([nouns, verbs, irregular_verbs, adjectives, others].flat_map(words_in))

// Every listed word, with the best known first.
pub const all: List<Text> = tidy(
  everyday
    + inflected(nouns, verbs, irregular_verbs, adjectives)
    + [more_nouns, more_verbs, more_adjectives, more_others].flat_map(words_in)
    + inflected(more_nouns, more_verbs, "", more_adjectives)
)

pub fn has(word: Str) -> Bool {
  claim result == any listed in all { listed == word }

  all.has(word)
}

fn inflected(
  noun_list: Str,
  verb_list: Str,
  irregular_list: Str,
  adjective_list: Str,
) -> List<Text> {
  var forms = words_in(noun_list).map(noun => with_s(noun))
  for verb in words_in(verb_list) {
    forms += [with_s(verb), with_e_ending(verb, "ed"), with_ing(verb)]
  }

  for verb in words_in(irregular_list) { forms += [with_s(verb), with_ing(verb)] }
  for adjective in words_in(adjective_list) {
    forms += [with_e_ending(adjective, "er"), with_e_ending(adjective, "est")]
  }

  forms
}

fn words_in(text: Str) -> List<Text> {
  var words = List<Text>()
  for word in text.words() { words.push(word) }
  words
}

// Drops repeats, and words that wouldn't fit in a glass.
fn tidy(words: [Text]) -> List<Text> {
  var kept = List<Text>(), seen = Set<Text>()
  for word in words {
    if word.size > longest or seen.has(word) { continue }
    seen.add(word)
    kept.push(word)
  }

  kept
}
