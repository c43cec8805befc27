// What typing does to a glass.
import json { Json }
import ./plumbing { Ingredient, Letter, bottle_for, letters_of }

// A glass is the letters that were typed into it. The lowest `shaken` measures are one blend, and
// the rest lie on it in the order that they were poured.
pub type Glass {
  pub readonly letters: List<Letter>,
  pub readonly measures: List<Ingredient>,
  pub readonly shaken: Size,
}
  // Each letter has poured exactly one measure, from its own bottle.
  claim @measures == @letters.map(bottle_for)
  // The blend reaches up to the last doubled letter, and no further.
  claim @shaken <= @letters.size
  claim @shaken == 0 or is_doubled(@letters, @shaken - 1)
  claim every at in @shaken..@letters.size { not is_doubled(@letters, at) }

pub Glass is Json

fn is_doubled(letters: [Letter], at: Int) -> Bool {
  1 <= at < letters.size and letters[at] == letters[at - 1]
}

pub fn Glass.new() -> Glass { Glass { letters: [], measures: [], shaken: 0 } }

pub fn Glass.typed(letters: [Letter]) -> Glass {
  claim result.letters == letters

  var glass = Glass()
  for letter in letters { glass.pour(letter) }
  glass
}

pub fn Glass.spelling(word: Str) -> Glass {
  claim result.letters == letters_of(word)

  Glass.typed(letters_of(word))
}

pub fn Glass.size(self) -> Size { @measures.size }

pub fn Glass.is_empty(self) -> Bool { @measures.is_empty() }

pub fn Glass.amount(self, ingredient: Ingredient) -> Size {
  @measures.count(measure => measure == ingredient)
}

// The second letter of a pair pours its measure too, before the shake.
pub fn Glass.pour(edit self, letter: Letter) {
  claim @letters == old @letters + [letter]
  claim @measures == old @measures + [bottle_for(letter)]
  claim @shaken == if old @letters.last() == letter { @measures.size } else { old @shaken }

  // What has been shaken never separates again.
  claim @shaken >= old @shaken

  is_double = @letters.last() == letter
  @letters.push(letter)
  @measures.push(bottle_for(letter))
  if is_double { @shaken = @measures.size }
}

// Whether the top measure lies on its own. One that's been shaken in can't be had back.
pub fn Glass.can_spoon(self) -> Bool { @shaken < @size() }

pub fn Glass.spoon(edit self) {
  proved require @can_spoon()
  claim old @letters == @letters + [(old @letters)[@letters.size]]
  claim @shaken == old @shaken

  top = @size() - 1
  @letters.truncate(top)
  @measures.truncate(top)
}

// A band of the drink, from the measure `from` up to just below `to`. It's all one ingredient,
// unless it's shaken.
pub data Layer { from: Size, to: Size, is_shaken: Bool = false }

spec fn is_whole_run(measures: [Ingredient], layer: Layer) -> Bool {
  every at in layer.from..layer.to { measures.get(at) == measures.get(layer.from) }
    and measures.get(layer.to) != measures.get(layer.from)
}

// The layers from the bottom up. Neighboring measures of one ingredient make a single layer.
pub fn Glass.layers(self) -> List<Layer> {
  // The blend is one whole layer at the bottom, and no other layer reaches into it.
  claim if @shaken > 0 {
    result.first() == Layer { from: 0, to: @shaken, is_shaken: true }
  }

  claim every at, layer in result { (at == 0 and layer.is_shaken) or layer.from >= @shaken }

  // Each layer lies on the one before, and together they hold every measure once.
  claim every at, layer in result {
    layer.from == (if at == 0 { 0 } else { result[at - 1].to })
      and layer.from < layer.to <= @measures.size
  }

  claim (result.last()?.to else 0) == @measures.size

  // Any other layer is all one ingredient, and the next begins only where that changes.
  claim every layer in result {
    layer.is_shaken == (layer.from < @shaken)
      and (layer.is_shaken or is_whole_run(@measures, layer))
  }

  var layers = List<Layer>(), from = @shaken
  if @shaken > 0 { layers.push(Layer { from: 0, to: @shaken, is_shaken: true }) }
  for at in @shaken..@size() {
    invariant @shaken <= from <= at and (from == at or at < @measures.size)
    invariant every poured in from..at { @measures[poured] == @measures[at] }

    if @measures.get(at + 1) == @measures[at] { continue }
    layers.push(Layer { from, to: at + 1 })
    from = at + 1
  }

  layers
}

pub fn Glass.name_of(self, layer: Layer) -> Text {
  if layer.is_shaken { "shaken" } else { @measures[layer.from].name }
}
