import json
import test_tabs { BrowserTab, css, open_blank_tab, wait }
import ./rules/night { Night }
import ./rules/shop { Ware }
import ./rules/word_list

pub fn open_bar() -> BrowserTab {
  tab = open_blank_tab()
  tab.set_frame_rate(4)
  tab.visit("/")
  tab
}

pub fn type_word(tab: BrowserTab, word: Str) {
  for letter in word.chars { tab.press("{letter}") }
}

// Serves each word to a guest, and calls the next.
pub fn serve_all(tab: BrowserTab, words: [Str]) {
  for word in words {
    type_word(tab, word)
    tab.press("enter")
    tab.press("enter")
  }
}

// Gives up on this many guests, and calls the next.
pub fn give_up_on(tab: BrowserTab, guests: Int) {
  for _ in 0..guests {
    tab.click("Give up")
    tab.press("enter")
  }
}

pub fn text_of(tab: BrowserTab, selector: Str) -> Text { tab.texts(css(selector)).join(" | ") }

// The bottles' levels, from cherry to cream.
pub fn levels(tab: BrowserTab) -> List<Int> {
  description = tab.name_of(css(".stage canvas"))
  (_, some(bottles)) =
    description.cut_text("The bottles have") else panic("no bottles are described")
  bottles.words().list().filter_map(word => word.to_int())
}

pub const some_cream = `{"parts":[{"ingredient":"cream","count":1}],"style":"loose"}`

pub const tinkered = `{"parts":[{"ingredient":"lime","count":1},{"ingredient":"violet","count":3},`
  + `{"ingredient":"mango","count":4}],"style":"layered"}`

// Opens a game that was saved with a guest waiting, and JULEP on the menu. The text is written out
// by hand, so these tests also notice if today's saves stop being read.
pub fn open_saved_bar(night: Int, levels: [Int], order: Str, answer: Str) -> BrowserTab {
  Save { night, levels, seat: waiting_for(order, answer) }.open()
}

// Opens the second night at its first guest, with JULEP on the menu.
pub fn open_second_night(owned: [Ware] = []) -> BrowserTab {
  tab = open_bar()
  saved = `{"night":` + json.encode(Night(2, 0)) + `,"menu":["julep"],"owned":`
  tab.store(:local, "bar", saved + json.encode(owned) + "}")
  tab.reload()
  tab
}

// A save to write out by hand. If it has no `savings`, it's from before the game had a safe.
pub data Save {
  night: Int,
  levels: List<Int> = [9, 9, 9, 9, 9, 9],
  seat: Text = waiting_for(some_cream, "hop"),
  paid: List<Int> = [],
  missed: Int = 0,
  menu: List<Text> = ["julep"],
  savings: Text = "",
}

pub const closed = `"closed"`

pub fn waiting_for(order: Str, answer: Str) -> Text {
  `{"waiting":{"order":` + order + `,"answer":"` + answer + `"}}`
}

pub fn Save.text(self) -> Text {
  outcomes = @paid.map(paid => json.fill(`{"served":["julep",?]}`, paid))
    + List.filled(@missed, Text(`{"missed":"hop"}`))

  `{"night":{"number":NIGHT,"bottles":{"levels":LEVELS},`
      .replace("NIGHT", "{@night}")
      .replace("LEVELS", json.encode(@levels))
    + `"glass":{"letters":[],"measures":[],"shaken":0},"seat":`
    + @seat
    + `,"outcomes":[`
    + outcomes.join(",")
    + `],"hints":0,"has_spilled":false},"menu":`
    + json.encode(@menu)
    + `,"best_takings":45`
    + (if @savings == "" { "" } else { "," })
    + @savings
    + "}"
}

pub fn Save.open(self) -> BrowserTab {
  tab = open_bar()
  tab.store(:local, "bar", @text())
  tab.reload()

  // The bottles' tags appear with the first frame.
  wait(250ms)
  tab
}

// This many different drinks.
pub fn menu_of(drinks: Size) -> List<Text> { word_list.all[..drinks].map(word => copy word) }

pub const guts = `{"parts":[{"ingredient":"lime","count":2},{"ingredient":"soda","count":1}],`
  + `"style":"plain","topping":"cherry"}`

// A guest whose hinted word is CUTS, with $25 in the safe.
pub fn cuts_game(lime: Int = 10) -> Save {
  seat = waiting_for(guts, "cuts")
  Save { night: 3, levels: [10, 10, lime, 10, 10, 10], seat, savings: `"safe":25` }
}

// A guest whose hinted word is MIMICKED, which needs the last of the lime. SKINNIER would do too.
pub fn mimicked_game() -> Save {
  order = `{"parts":[{"ingredient":"violet","count":5},{"ingredient":"mango","count":2}],`
    + `"style":"loose"}`

  Save {
    night: 5,
    levels: [10, 10, 1, 10, 10, 10],
    seat: waiting_for(order, "mimicked"),
    savings: `"safe":7,"owned":["gramophone"]`,
  }
}

// The saved game, the open dialog, the remark and whatever has the focus, which is all that decides
// what the next key does.
pub fn footing(tab: BrowserTab) -> (Text?, List<Text>) {
  shown = ["dialog > h2", ".remark", ":focus:not(main)"].map(selector => text_of(tab, selector))
  (tab.stored(:local, "bar"), shown + ["{tab.count(css("button:focus"))} buttons have the focus"])
}

// Phones that are held either way, tablets and laptops, with sizes on both sides of each change of
// layout.
pub const windows: List<(Int, Int)> = [320, 360, 390, 568, 640, 667, 844, 960, 1280].flat_map(
  width => [320, 390, 520, 640, 800, 1024].map(height => (width, height))
)
