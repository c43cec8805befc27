// What money buys.
import json { Json }
import ./plumbing { Ingredient }

pub const top_up_price = 5
pub const top_up_measures = 4
pub const cellar_measures = 2

// What the shop sells, once each. `drinks` is how many the menu needs first.
pub table Ware | price: Size | drinks: Size {
  cellar       | 60          | 0
  gramophone   | 80          | 0
  deed         | 300         | 50
}

pub Ware is Json

// Why a top-up or a ware isn't sold.
pub type PurchaseRefusal =
  | bar_closed
  | shop_closed
  | overflows(Ingredient)
  | owned(Ware)
  | lacks(dollars: Int, drinks: Int)
