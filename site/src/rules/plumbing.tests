test "several keys lead to each of the six bottles" {
  keys = Ingredient.all.map(ingredient => spell(ingredient.letters()))
  expect keys == ["aqswz", "derx", "cfgtvy", "bhju", "ikmn", "lop"]
}

expect spell(letters_of("a b-C9é z")) == "abz"
