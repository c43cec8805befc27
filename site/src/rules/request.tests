import ./plumbing { Ingredient }

fn bottles_of(stock: [(Ingredient, Size)]) -> Bottles {
  var bottles = Bottles.filled(9)
  for ingredient in Ingredient.all {
    wanted = stock.first_where(entry => entry.0 == ingredient).map(entry => entry.1) else 0
    while bottles.left(ingredient) > wanted { bottles.draw(ingredient) }
  }

  bottles
}

const shaken_bee = Order {
  parts: [Part { ingredient: :mango, count: 2 }, Part { ingredient: :soda, count: 1 }],
  style: :shaken,
}

test "an order can be made with exactly enough, but not with a measure less" {
  expect Request.find(shaken_bee, bottles_of([(:mango, 2), (:soda, 1)]))?.answer == "bee"
  expect Request.find(shaken_bee, bottles_of([(:mango, 1), (:soda, 9)])) is none
}

test "a guest whose ideas can't be made takes what there is" {
  request =
    Request.choose([shaken_bee], 2, bottles_of([(:cream, 3)])) else panic("LOP can be poured")
  expect request.answer == "lop"
  expect request.order == Order { parts: [Part { ingredient: :cream, count: 1 }], style: :loose }
}

test "nobody orders when no word can be poured" {
  expect Request.choose([shaken_bee], 2, bottles_of([(:cream, 1), (:lime, 1)])) is none
}

test "an idea with too many answers is passed over, and so is one with too few on night 1" {
  plain_ear = Order {
    parts: [Part { ingredient: :mango, count: 2 }, Part { ingredient: :cherry, count: 1 }],
    style: :plain,
  }

  ideas = [some_of(:lime), shaken_bee, plain_ear]
  expect Request.choose(ideas, 1, Bottles.filled(9))?.order == plain_ear
  expect Request.choose(ideas, 2, Bottles.filled(9))?.order == shaken_bee
}
