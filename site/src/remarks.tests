import ./rules/order { Part }

test "a complaint names the thing to put right" {
  order = Order {
    parts: [Part { ingredient: :soda, count: 1 }, Part { ingredient: :mango, count: 2 }],
    style: :layered,
  }

  topped = Order { ..order, style: :shaken, topping: :lime }
  expect complaint(order, Glass.spelling("bad")) == "There's cherry in it, which wasn't ordered."
  expect complaint(order, Glass.spelling("herd"))
    == "That's 1 soda to 3 mango, but the order is 1 : 2."
  expect complaint(order, Glass.spelling("bee")) == "It's been shaken, so the layers are gone."
  expect complaint(order, Glass.spelling("due")) == "The layers are in the wrong order."
  expect complaint(topped, Glass.spelling("three")) == "The lime goes only on top."
  expect complaint(topped, Glass.spelling("bee")) == "It needs lime on top."
  expect complaint(topped, Glass.spelling("debt")).starts_with("It isn't all shaken.")
}
