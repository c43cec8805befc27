import ./plumbing { letters_of }

test "every listed word can be typed, fits in a glass, and is listed once" {
  for word in all {
    expect 3 <= word.size <= 8 and letters_of(word).size == word.size
  }

  expect Set.of(all).size == all.size
  expect all.size > 12_000
}

test "words are listed with their endings" {
  for word in ["cocktail", "cherries", "sipped", "shaking", "fizziest", "drank", "julep"] {
    expect all.has(word)
  }
}

test "endings aren't put on words that don't take them" {
  for word in ["drinked", "womans", "sheeps", "cherrys", "siped", "gooder"] {
    expect not all.has(word)
  }
}

test "words that look regular, and aren't, are spelled as a dictionary has them" {
  for word in ["incured", "incuring", "unziped", "unziping", "loches"] { expect not all.has(word) }
  for word in ["incurs", "incurred", "unzips", "unzipped", "lochs"] { expect all.has(word) }
}

test "rarer words have their endings too, where English has them" {
  real = """
    boxers chives bylaws deters deterred abetted abetting juleps epochs larvae vetoes vetoing
    panicked quizzed belying bingeing sheaves selves anchored buttered mans beefier
    """

  wrong = """
    detered abeted abeting aloofs epoches vetos paniced quized belieing sheafes selfs
    anchorred cobwebed agogs amids
    """

  expect words_in(real).filter(word => not all.has(word)) == []
  expect words_in(wrong).filter(word => all.has(word)) == []
}

test "words that any child knows are listed" {
  known = """
    dog dogs cat cow pig hen horse sheep goat duck fish bird mouse rat fox bear lion frog owl bee
    hair head face eye ear nose mouth neck arm hand leg foot toe light lights three threes business
    laid fought taught bought caught thought across although admitted forgets wrapping
    """

  expect words_in(known).filter(word => not all.has(word)) == []
}

expect everyday.has("lime") and not everyday.has("limes") and not everyday.has("julep")

// Spelling can't show which syllable is stressed, or how "ch" is said, so these have been checked
// by ear. A word like "prefer" or "stomach" goes in others.txt or more_others.txt, with its
// forms written out.
const not_stressed_at_the_end = """
  alter anchor anger answer audit author awaken badger barrel barter batter beckon better bevel
  bicker border bother bottom brazen bucket budget buffer buffet burden butter button cancel caper
  carol carpet cater center chisel chorus clever closet collar color combat corner cover covet cower
  crater credit dampen darken deafen debit debut deepen devil differ doctor dowel edit enter equal
  even exit facet factor falter fasten father favor ferret fidget filet filter finger flavor flower
  focus foster funnel gallop garden gather gavel gossip gutter hammer hamper happen harbor harden
  hasten hiccup hinder holler homer honor hover humor hunger iron kayak kennel label labor layer
  lessen letter level libel liken limit linger listen litter loiter loosen lower lumber major market
  marvel master matter mentor merit meter minor mirror model mother motor murmur muster mutter
  number offer open orbit order orphan pamper panel paper parcel pardon parrot pedal pencil pepper
  pester pilot pivot pocket poison ponder posit powder power profit quiver reason reckon render
  reopen revel ripen rival rivet rocket rumor savor season sever shiver shovel shower signal silver
  simmer skewer sober soften spiral spirit suffer sugar summer summon tailor tamper taper target
  teeter temper tender ticket tinker total totter towel tower travel tunnel tutor usher utter visit
  wager waken wander water waver weaken weasel whiten widen winter wither wonder worsen yodel
  """

const soft_ch = """
  arch attach beach beech belch birch bleach breach brooch church coach couch crouch detach enrich
  filch gulch larch leach leech lurch march mooch mulch ostrich parch peach perch poach pooch porch
  pouch preach reach rich sandwich scorch screech search slouch speech teach torch touch vouch
  """

// It has several syllables, ends like "stop", and is short enough to take an ending.
fn might_double(word: Str) -> Bool {
  shape = word.replace("qu", "q").bytes.map(letter => "aeiou".bytes.has(letter))
  shape is [.., false, true, false]
    and shape.count(is_vowel => is_vowel) > 1
    and word[word.size - 1] is not 'w' | 'x' | 'y'
    and word.size <= longest - 2
}

test "no word takes its endings by rule if the rule could be wrong about it, until it's checked" {
  doubtful = [verbs, irregular_verbs, adjectives, more_verbs, more_adjectives].flat_map(words_in)
    .filter(word => might_double(word))
  expect doubtful.filter(word => not words_in(not_stressed_at_the_end).has(word)) == []

  with_ch = [nouns, verbs, irregular_verbs, more_nouns, more_verbs].flat_map(words_in)
    .filter(word => {
      word.ends_with("ch") and not word.ends_with("nch") and not word.ends_with("tch")
    })

  expect with_ch.filter(word => not words_in(soft_ch).has(word)) == []
}

// The rules would make "paniced", "dieing" and "quizes" of words like these.
test "no verb takes its endings by rule if it ends in a way that the rules don't know" {
  odd = [verbs, irregular_verbs, more_verbs].flat_map(words_in).filter(word => {
    ["ic", "ac", "ie", "oe", "ye", "iz"].any(ending => word.ends_with(ending))
  })

  expect odd == []
}
