import json
import test_tabs { BrowserTab, css, open_blank_tab }
import ./rules/night { Night }

pub fn open_bar() -> BrowserTab {
  tab = open_blank_tab()
  tab.set_frame_rate(4)
  tab.visit("/")
  tab
}

pub fn type_word(tab: BrowserTab, word: Str) {
  for letter in word.chars { tab.press("{letter}") }
}

// Serves each word to a guest, and calls the next.
pub fn serve_all(tab: BrowserTab, words: [Str]) {
  for word in words {
    type_word(tab, word)
    tab.press("enter")
    tab.press("enter")
  }
}

// Gives up on this many guests, and calls the next.
pub fn give_up_on(tab: BrowserTab, guests: Int) {
  for _ in 0..guests {
    tab.click("Give up")
    tab.press("enter")
  }
}

pub fn text_of(tab: BrowserTab, selector: Str) -> Text { tab.texts(css(selector)).join(" | ") }

pub const some_cream = `{"parts":[{"ingredient":"cream","count":1}],"style":"loose"}`

// Opens a game that was saved with a guest waiting, and JULEP on the menu. The text is written out
// by hand, so these tests also notice if today's saves stop being read.
pub fn open_saved_bar(night: Int, levels: [Int], order: Str, answer: Str) -> BrowserTab {
  saved = `{"night":{"number":NIGHT,"bottles":{"levels":[LEVELS]},`
    + `"glass":{"letters":[],"measures":[],"shaken":0},`
    + `"seat":{"waiting":{"order":ORDER,"answer":"ANSWER"}},`
    + `"outcomes":[],"hints":0,"has_spilled":false},"menu":["julep"],"best_takings":45}`

  tab = open_bar()
  tab.store(
    :local,
    "bar",
    saved
      .replace("NIGHT", "{night}")
      .replace("LEVELS", levels.map(level => "{level}").join(","))
      .replace("ORDER", order)
      .replace("ANSWER", answer),
  )
  tab.reload()
  tab
}

// Opens the second night at its first guest, with JULEP on the menu.
pub fn open_second_night() -> BrowserTab {
  tab = open_bar()
  tab.store(:local, "bar", `{"night":` + json.encode(Night(2, 0)) + `,"menu":["julep"]}`)
  tab.reload()
  tab
}
