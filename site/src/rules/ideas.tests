import ./phrases { order_phrase }

fn said(word: Str, style: Style, has_topping: Bool = false) -> Text? {
  describe(Glass.spelling(word), Taste { style, has_topping }).map(order => order_phrase(order))
}

test "a drink is described in lowest terms" {
  expect said("erased", :plain) == "two parts mango to one part cherry"
  expect said("can", :layered) == "equal parts lime, cherry and violet, layered in that order"
  expect said("can", :plain) == "equal parts cherry, lime and violet"
  expect said("ball", :shaken) == "two parts cream, one part cherry and one part soda, shaken"
  expect said("cocktail", :loose) == "three parts lime to two parts violet, plus anything you like"
  expect said("cuts", :plain, has_topping: true)
    == "two parts lime to one part soda, with cherry on top"
}

test "a drink isn't described in a way that it doesn't fit" {
  expect said("can", :shaken) is none and said("ball", :layered) is none
  expect said("cocktail", :plain) is none
  expect said("cat", :plain, has_topping: true) is none
}

// So few words end in a doubled letter that one easy idea can tie with a hard one. That's why this
// compares all the ideas that a guest picks among.
test "the last five guests have ideas that fewer words fill on night 6 than on night 1" {
  turn = each(3..8)
  glasses = word_list.everyday.map(word => Glass.spelling(word))
  counts = [1, 6].map(night => {
    ideas = ideas_for(night, turn, Bottles.filled(20), 7)[..ideas_per_guest]
    ideas.map(order => glasses.count(glass => order.is_filled_by(glass)))
  })

  expect counts[0].sum() > counts[1].sum()
  expect counts[1].all(answers => answers >= 1)
}

expect ideas_for(3, 0, Bottles.filled(0), 7).is_empty()

test "guests think only of orders that can be said, and that mean one thing" {
  for taste in tastes {
    expect repertoire.count(idea => idea.suits(taste, 5)) >= ideas_per_guest
  }

  for order in repertoire.map(idea => idea.order) {
    expect 2 <= order.parts.size <= 3 and order.parts.sum(part => part.count) <= 8
    expect Set.of(order.parts.map(part => part.ingredient)).size == order.parts.size
    expect order.parts.all(part => order.topping != part.ingredient)
    for divisor in 2..=8 { expect order.parts.any(part => part.count % divisor != 0) }
  }
}

test "each idea has as many answers as the judge finds" {
  set_time_limit(2m)
  glasses = word_list.all.map(word => Glass.spelling(word))
  for idea in repertoire {
    expect idea.answers == glasses.count(glass => idea.order.is_filled_by(glass))
  }
}
