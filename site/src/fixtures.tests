// The games that tests start from. Their saves are written out without the game's own encoder or
// its names for things, so that the tests notice a change of format.
import json
import test_tabs { BrowserTab, wait }
import ./helpers { give_up_on, open_bar, type_word }
import ./rules/word_list

// An order, and the answer that the guest has in mind.
pub data SavedOrder { parts: List<(Int, Text)>, style: Text, topping: Text? = none, answer: Text }

// Each of these is named for its answer.
pub const bee = SavedOrder { parts: [(1, "soda"), (2, "mango")], style: "shaken", answer: "bee" }
pub const boxer = SavedOrder { parts: [(3, "mango"), (1, "soda")], style: "loose", answer: "boxer" }
pub const hop = SavedOrder { parts: [(1, "cream")], style: "loose", answer: "hop" }

pub const cuts = SavedOrder {
  parts: [(2, "lime"), (1, "soda")],
  style: "plain",
  topping: "cherry",
  answer: "cuts",
}

pub const explored = SavedOrder {
  parts: [(5, "mango"), (3, "cream")],
  style: "loose",
  answer: "explored",
}

pub const mimicked = SavedOrder {
  parts: [(5, "violet"), (2, "mango")],
  style: "loose",
  answer: "mimicked",
}

pub const reader = SavedOrder {
  parts: [(5, "mango"), (1, "cherry")],
  style: "plain",
  answer: "reader",
}

pub const tinkered = SavedOrder {
  parts: [(1, "lime"), (3, "violet"), (4, "mango")],
  style: "layered",
  answer: "tinkered",
}

// HOPX isn't a listed word, so a night with this order can't be read.
pub const hopx = SavedOrder { ..hop, answer: "hopx" }

fn SavedOrder.text(self) -> Text {
  parts = @parts.map(((count, bottle)) => json.fill(`{"ingredient":?,"count":?}`, bottle, count))
  var order: List<Text> = [field("parts", list(parts)), field("style", json.encode(@style))]
  if @topping is some(topping) { order.push(field("topping", json.encode(topping))) }
  object([field("order", object(order)), field("answer", json.encode(@answer))])
}

pub type SavedSeat = waiting(SavedOrder) | turned_down(SavedOrder) | closed

pub fn SavedSeat.text(self) -> Text {
  match self {
    :waiting(order) => object([field("waiting", order.text())])
    :turned_down(order) => object([field("turned_down", order.text())])
    :closed => `"closed"`
  }
}

// A saved game, whose glass is empty.
pub data Save {
  night: Int,
  // The bottles' levels, from cherry to cream.
  levels: List<Int> = [9, 9, 9, 9, 9, 9],
  seat: SavedSeat = :waiting(hop),
  // What each guest who's been served tonight paid.
  paid: List<Int> = [],
  missed: Int = 0,
  menu: List<Text> = ["julep"],
  // None is written as null, which can't be read.
  best_till: Int? = 45,
  // None is left out, as it is in a save from before the game had a safe.
  safe: Int? = none,
  owned: List<Text> = [],
}

pub fn Save.text(self) -> Text {
  outcomes = @paid.map(paid => json.fill(`{"served":["julep",?]}`, paid))
    + List.filled(@missed, Text(`{"missed":"hop"}`))

  night = object([
    field("number", "{@night}"),
    field("bottles", object([field("levels", json.encode(@levels))])),
    field("glass", `{"letters":[],"measures":[],"shaken":0}`),
    field("seat", @seat.text()),
    field("outcomes", list(outcomes)),
    field("hints", "0"),
    field("has_spilled", "false"),
  ])

  var fields: List<Text> = [
    field("night", night),
    field("menu", json.encode(@menu)),
    field("best_takings", json.encode(@best_till)),
  ]

  if @safe is some(dollars) { fields.push(field("safe", "{dollars}")) }
  if not @owned.is_empty() { fields.push(field("owned", json.encode(@owned))) }
  object(fields)
}

fn field(name: Str, value: Str) -> Text { "\"{name}\":{value}" }

fn object(fields: [Text]) -> Text { "\{" + fields.join(",") + "}" }

fn list(items: [Text]) -> Text { "[{items.join(",")}]" }

pub fn Save.open(self) -> BrowserTab {
  tab = open_bar()
  tab.store(:local, "bar", @text())
  tab.reload()

  // The bottles' tags appear with the first frame.
  wait(250ms)
  tab
}

pub const new_game = Save {
  night: 1,
  levels: [20; 6],
  seat: :waiting(SavedOrder {
    parts: [(1, "lime"), (1, "cherry"), (1, "violet")],
    style: "layered",
    answer: "cam",
  }),
  menu: [],
  best_till: 0,
  safe: 0,
}

// The second night as it opens.
pub const second_night = Save { night: 2, levels: [16; 6], seat: :waiting(cuts), safe: 0 }

pub const cuts_game = Save { night: 3, levels: [10; 6], seat: :waiting(cuts), safe: 25 }

// MIMICKED needs the last of the lime. SKINNIER would do too.
pub const mimicked_game = Save {
  night: 5,
  levels: [10, 10, 1, 10, 10, 10],
  seat: :waiting(mimicked),
  safe: 7,
  owned: ["gramophone"],
}

// This many different drinks.
pub fn menu_of(drinks: Size) -> List<Text> { word_list.all[..drinks].map(word => copy word) }

// The first night's third guest is waiting, with an order that no guest gives on that night.
pub const third_guest = Save {
  night: 1,
  levels: [18, 18, 19, 20, 19, 20],
  seat: :waiting(SavedOrder { ..cuts, answer: "guts" }),
  paid: [8, 8],
  menu: ["fan", "ear"],
  best_till: 0,
}

// Closes night 2 with five guests served, and this much left after the rent.
pub fn close_with(dollars: Int, drinks: Size = 1) -> BrowserTab {
  safe = dollars + 20
  tab = Save { night: 2, paid: [5, 5, 5, 5, 5], missed: 2, menu: menu_of(drinks), safe }.open()
  expect not tab.is_visible("Shop")
  give_up_on(tab, 1)
  tab
}

// Between them, these show every button that the page has.
pub type Screen = ordering | pouring | bill | closing | help | shop | ending

pub fn open_at(screen: Screen) -> BrowserTab {
  closed_game = Save { night: 2, seat: :closed, safe: 500, owned: ["deed"] }
  tab = (if screen is :closing | :shop | :ending { closed_game } else { cuts_game }).open()
  tab.set_frame_rate(1)
  if screen is :pouring | :bill { type_word(tab, "cuts") }
  if screen == :bill { tab.press("enter") }
  if screen == :help { tab.click("Help") }
  if screen is :shop | :ending { tab.click("Shop") }
  wait(1s)
  if screen == :ending { tab.click("See the ending") }
  wait(1s)
  tab
}
