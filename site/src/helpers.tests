import test_tabs { BrowserTab, css, open_blank_tab }

pub fn open_bar() -> BrowserTab {
  tab = open_blank_tab()
  tab.set_frame_rate(4)
  tab.visit("/")
  tab
}

pub fn type_word(tab: BrowserTab, word: Str) {
  for letter in word.chars { tab.press("{letter}") }
}

// Serves each word to a guest, and calls the next.
pub fn serve_all(tab: BrowserTab, words: [Str]) {
  for word in words {
    type_word(tab, word)
    tab.press("enter")
    tab.press("enter")
  }
}

pub fn text_of(tab: BrowserTab, selector: Str) -> Text { tab.texts(css(selector)).join(" | ") }
