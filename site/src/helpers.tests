// What the tests of the page do to it, and read from it.
import test_tabs { BrowserTab, css, open_blank_tab }

pub fn open_bar() -> BrowserTab {
  tab = open_blank_tab()
  tab.set_frame_rate(4)
  tab.visit("/")
  tab
}

pub fn type_word(tab: BrowserTab, word: Str) {
  for letter in word.chars { tab.press("{letter}") }
}

// Serves each word to a guest, and calls the next.
pub fn serve_all(tab: BrowserTab, words: [Str]) {
  for word in words {
    type_word(tab, word)
    tab.press("enter")
    tab.press("enter")
  }
}

// Gives up on this many guests, and calls the next.
pub fn give_up_on(tab: BrowserTab, guests: Int) {
  for _ in 0..guests {
    tab.click("Give up")
    tab.press("enter")
  }
}

pub fn text_of(tab: BrowserTab, selector: Str) -> Text { tab.texts(css(selector)).join(" | ") }

// The bottles' levels, from cherry to cream.
pub fn levels(tab: BrowserTab) -> List<Int> {
  description = tab.name_of(css(".stage canvas"))
  (_, some(bottles)) =
    description.cut_text("The bottles have") else panic("no bottles are described")
  bottles.words().list().filter_map(word => word.to_int())
}

// The saved game, the open dialog, the remark and whatever has the focus, which is all that decides
// what the next key does.
pub fn footing(tab: BrowserTab) -> (Text?, List<Text>) {
  shown = ["dialog > h2", ".remark", ":focus:not(main)"].map(selector => text_of(tab, selector))
  (tab.stored(:local, "bar"), shown + ["{tab.count(css("button:focus"))} buttons have the focus"])
}

// Phones that are held either way, tablets and laptops, with sizes on both sides of each change of
// layout.
pub const windows: List<(Int, Int)> = [320, 360, 390, 568, 640, 667, 844, 960, 1280].flat_map(
  width => [320, 390, 520, 640, 800, 1024].map(height => (width, height))
)
