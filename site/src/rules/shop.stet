// What money buys.
import ./plumbing { Ingredient }

pub const top_up_price = 5
pub const top_up_measures = 4

// Why something isn't sold.
pub type Denial = bar_closed | overflows(Ingredient) | lacks(dollars: Int)
