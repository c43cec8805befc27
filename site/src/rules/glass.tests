fn layers_of(word: Str) -> List<Text> {
  glass = Glass.spelling(word)
  glass.layers().map(layer => {
    name = if layer.is_shaken { "shaken" } else { glass.measures[layer.from].name }
    "{layer.to - layer.from} {name}"
  })
}

expect layers_of("").is_empty()
expect layers_of("cat") == ["1 lime", "1 cherry", "1 lime"]

test "different keys of one bottle thicken a layer, and don't shake it" {
  expect layers_of("bred") == ["1 soda", "3 mango"]
}

test "a doubled letter shakes both of its measures in with all that's below" {
  expect layers_of("fizz") == ["4 shaken"]
  expect layers_of("jelly") == ["4 shaken", "1 lime"]
  expect layers_of("balloon") == ["6 shaken", "1 violet"]
}

test "what's poured after a shake lies on top, even if it's the same ingredient" {
  expect layers_of("deer") == ["3 shaken", "1 mango"]
}

test "the layers hold every measure once, and the blend is never split" (letters: List<Letter>) {
  glass = Glass.typed(letters)
  var height = 0
  for layer in glass.layers() {
    expect layer.from == height and layer.to > height and layer.to >= glass.shaken
    poured = glass.measures[layer.from..layer.to]
    expect layer.is_shaken or poured.all(measure => measure == poured[0])
    height = layer.to
  }

  expect height == letters.size
}
