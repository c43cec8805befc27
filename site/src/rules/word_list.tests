import ./plumbing { letters_of }

test "every listed word can be typed, fits in a glass, and is listed once" {
  for word in all {
    expect 3 <= word.size <= 8 and letters_of(word).size == word.size
  }

  expect Set.of(all).size == all.size
  expect all.size > 36_000
}

test "words are listed with their endings" {
  for word in ["cocktail", "cherries", "sipped", "shaking", "fizziest", "drank", "julep"] {
    expect all.has(word)
  }
}

test "endings aren't put on words that don't take them" {
  for word in ["drinked", "womans", "sheeps", "cherrys", "siped", "gooder"] {
    expect not all.has(word)
  }
}

test "words that look regular, and aren't, are spelled as a dictionary has them" {
  for word in ["incured", "incuring", "unziped", "unziping", "loches"] { expect not all.has(word) }
  for word in ["incurs", "incurred", "unzips", "unzipped", "lochs"] { expect all.has(word) }
}

test "rarer words have their endings too, where English has them" {
  real = """
    boxers chives bylaws deters deterred abetted abetting juleps epochs larvae vetoes vetoing
    panicked quizzed belying bingeing sheaves selves anchored buttered mans beefier
    """

  wrong = """
    detered abeted abeting aloofs epoches vetos paniced quized belieing sheafes selfs
    anchorred cobwebed agogs amids
    """

  expect words_in(real).filter(word => not all.has(word)) == []
  expect words_in(wrong).filter(word => all.has(word)) == []
}

test "words that any child knows are listed" {
  known = """
    dog dogs cat cow pig hen horse sheep goat duck fish bird mouse rat fox bear lion frog owl bee
    hair head face eye ear nose mouth neck arm hand leg foot toe light lights three threes business
    laid fought taught bought caught thought across although admitted forgets wrapping
    """

  expect words_in(known).filter(word => not all.has(word)) == []
}

test "ordinary words of six to eight letters are listed, but names and misspellings aren't" {
  known = """
    feeder tester setter referee redeem decree rewrite restart kindness darkness hopeless whisky
    website argument contract transfer feeders refereed redeemed rewrites rewrote whiskies websites
    monarchs drastic faulty pending maintain detector eleventh
    """

  wrong = "rewrited befoged boogiing flyleafs recieve seperate definate london peter google monday"
  expect words_in(known).filter(word => not all.has(word)) == []
  expect words_in(wrong).filter(word => all.has(word)) == []
}

expect everyday.has("lime") and not everyday.has("limes") and not everyday.has("julep")

// Spelling can't show which syllable is stressed, or how "ch" is said, so these have been checked
// by ear. A word like "prefer" or "stomach" goes in others.txt or more_others.txt, with its
// forms written out.
const not_stressed_at_the_end = """
  alter anchor anger answer armor audit augur author awaken badger ballot banter barrel barter
  batten batter beckon better bevel bicker billet blazon border bother bottom brazen broker bucket
  budget buffer buffet bullet burden butter button cancel canter caper carol carom carpet cater
  cavil censor center chisel chorus clamor clever closet collar color combat cordon corner cosset
  cover covet cower cozen crater crayon credit cudgel dampen darken deaden deafen debit debut deepen
  devil diaper differ dither doctor dodder dollop dowel drivel edit elicit enamel enamor enter equal
  even exit facet factor falter fasten father fathom fatten favor ferret fester fetter fidget filet
  fillet filter finger flavor flower focus foster funnel gallop gambol garden garner gather gavel
  gibber glower gossip grovel gutter hammer hamper hanker happen harbor harden hasten hiccup hinder
  holler homer honor hover humor hunger hunker iron jabber jitter judder kayak kennel label labor
  lather layer leaven lessen letter level libel liken limber limit linger listen litter liven loiter
  lollop loosen lower lumber madden major market marvel master matter mentor merit meter minor
  mirror miter model molder mortar mother motor murder murmur muster mutter neaten neuter number
  offer open orbit order orphan pamper pander panel paper parcel pardon parrot pedal pencil pepper
  pester picket pilfer pilot pivot pocket poison ponder posit potter powder power profit pucker
  pummel putter quaver quiver ransom ravel reason reckon redden render reopen revel ripen rival
  rivet rocket rumor sadden savor season sever shiver shovel shower sicken signal silver simmer
  simper siphon skewer slalom sliver snivel sober soften solder spiral spirit stupid succor suffer
  sugar summer summon sunder swivel tailor tamper taper target tassel tatter tauten teeter temper
  tender tether ticket tinker tinsel titter total totter towel tower travel trowel tunnel tutor
  usher utter vector visit vomit wager waken wallop wander water waver weaken weasel welter whiten
  widen winter wither wonder worsen yammer yodel
  """

const soft_ch = """
  arch attach beach beech belch beseech besmirch birch bleach breach broach brooch church coach
  couch crouch debauch detach encroach enrich filch grouch gulch impeach larch leach leech lurch
  march mooch mulch ostrich outreach overarch parch peach perch poach pooch porch pouch preach
  putsch reach reattach reproach research retouch rich sandwich scorch screech search slouch smirch
  smooch speech squelch starch teach torch touch vouch
  """

// It has several syllables, ends like "stop", and is short enough to take an ending.
fn might_double(word: Str) -> Bool {
  shape = word.replace("qu", "q").bytes.map(letter => "aeiou".bytes.has(letter))
  shape is [.., false, true, false]
    and shape.count(is_vowel => is_vowel) > 1
    and word[word.size - 1] is not 'w' | 'x' | 'y'
    and word.size <= longest - 2
}

test "no word takes its endings by rule if the rule could be wrong about it, until it's checked" {
  doubtful = [verbs, irregular_verbs, adjectives, more_verbs, more_adjectives].flat_map(words_in)
    .filter(word => might_double(word))
  expect doubtful.filter(word => not words_in(not_stressed_at_the_end).has(word)) == []

  with_ch = [nouns, verbs, irregular_verbs, more_nouns, more_verbs].flat_map(words_in)
    .filter(word => {
      word.ends_with("ch") and not word.ends_with("nch") and not word.ends_with("tch")
    })

  expect with_ch.filter(word => not words_in(soft_ch).has(word)) == []
}

// The rules would make "paniced", "dieing" and "quizes" of words like these.
test "no verb takes its endings by rule if it ends in a way that the rules don't know" {
  odd = [verbs, irregular_verbs, more_verbs].flat_map(words_in).filter(word => {
    ["ic", "ac", "ie", "oe", "ye", "iz"].any(ending => word.ends_with(ending))
  })

  expect odd == []
}
