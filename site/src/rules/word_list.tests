import ./plumbing { letters_of }

test "every listed word can be typed, fits in a glass, and is listed once" {
  for word in all {
    expect 3 <= word.size <= 8 and letters_of(word).size == word.size
  }

  expect Set.of(all).size == all.size
  expect all.size > 12_000
}

test "words are listed with their endings" {
  for word in ["cocktail", "cherries", "sipped", "shaking", "fizziest", "drank", "julep"] {
    expect all.has(word)
  }
}

test "endings aren't put on words that don't take them" {
  for word in ["drinked", "mans", "sheeps", "cherrys", "siped", "gooder"] {
    expect not all.has(word)
  }
}

test "words that look regular, and aren't, are spelled as a dictionary has them" {
  for word in ["incured", "incuring", "unziped", "unziping", "loches"] { expect not all.has(word) }
  for word in ["incurs", "incurred", "unzips", "unzipped", "lochs"] { expect all.has(word) }
}

expect everyday.has("lime") and not everyday.has("limes") and not everyday.has("julep")
