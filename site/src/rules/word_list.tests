import ./plumbing { letters_of }

test "every listed word can be typed, fits in a glass, and is listed once" {
  for word in all {
    expect 3 <= word.size <= 8 and letters_of(word).size == word.size
  }

  expect Set.of(all).size == all.size
  expect all.size > 12_000
}

test "words are listed with their endings" {
  for word in ["cocktail", "cherries", "sipped", "shaking", "fizziest", "drank", "julep"] {
    expect all.has(word)
  }
}

test "endings aren't put on words that don't take them" {
  for word in ["drinked", "mans", "sheeps", "cherrys", "siped", "gooder"] {
    expect not all.has(word)
  }
}

test "words that look regular, and aren't, are spelled as a dictionary has them" {
  for word in ["incured", "incuring", "unziped", "unziping", "loches"] { expect not all.has(word) }
  for word in ["incurs", "incurred", "unzips", "unzipped", "lochs"] { expect all.has(word) }
}

test "words that any child knows are listed" {
  known = """
    dog dogs cat cow pig hen horse sheep goat duck fish bird mouse rat fox bear lion frog owl bee
    hair head face eye ear nose mouth neck arm hand leg foot toe light lights three threes business
    laid fought taught bought caught thought across although admitted forgets wrapping
    """

  expect words_in(known).filter(word => not all.has(word)) == []
}

expect everyday.has("lime") and not everyday.has("limes") and not everyday.has("julep")

// Spelling can't show which syllable is stressed, or how "ch" is said, so these have been checked
// by ear. A word like "prefer" or "stomach" goes in others.txt, with its forms written out.
const not_stressed_at_the_end = """
  alter anger answer audit awaken barter batter beckon bicker bother cancel cater clever color
  combat cover covet cower credit dampen darken deafen deepen differ edit enter equal exit falter
  fasten favor fidget filter focus foster gallop gather gossip hammer happen harden hasten hinder
  holler honor hover humor iron label layer lessen level limit linger listen loiter loosen lower
  lumber marvel master matter merit model murmur muster mutter offer open orbit order pamper pardon
  pedal pester pivot poison ponder power quiver reckon render revel ripen savor sever shiver simmer
  soften suffer sugar summon taper teeter tender tinker total totter tower travel tutor visit wager
  waken wander water waver weaken whiten widen wither wonder worsen yodel
  """

const soft_ch = """
  arch attach beach beech belch bleach breach brooch church coach couch crouch detach enrich leech
  lurch march ostrich parch peach perch poach porch pouch preach reach sandwich scorch screech
  search slouch speech teach torch touch vouch
  """

// It has several syllables, ends like "stop", and is short enough to take an ending.
fn might_double(word: Str) -> Bool {
  shape = word.replace("qu", "q").bytes.map(letter => "aeiou".bytes.has(letter))
  shape is [.., false, true, false]
    and shape.count(is_vowel => is_vowel) > 1
    and word[word.size - 1] is not 'w' | 'x' | 'y'
    and word.size <= longest - 2
}

test "no word takes its endings by rule if the rule could be wrong about it, until it's checked" {
  doubtful =
    [verbs, irregular_verbs, adjectives].flat_map(words_in).filter(word => might_double(word))
  expect doubtful.filter(word => not words_in(not_stressed_at_the_end).has(word)) == []

  with_ch = [nouns, verbs, irregular_verbs].flat_map(words_in).filter(word => {
    word.ends_with("ch") and not word.ends_with("nch") and not word.ends_with("tch")
  })

  expect with_ch.filter(word => not words_in(soft_ch).has(word)) == []
}
