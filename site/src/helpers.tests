// What the tests of the page do to it, and read from it.
import test_tabs { BrowserTab, css, open_blank_tab }
import ./scene/layout { Layout, Place, fit }

pub fn open_bar() -> BrowserTab {
  tab = open_blank_tab()
  tab.set_frame_rate(4)
  tab.visit("/")
  tab
}

pub fn type_word(tab: BrowserTab, word: Str) {
  for letter in word.chars { tab.press("{letter}") }
}

// Serves each word to a guest, and calls the next.
pub fn serve_all(tab: BrowserTab, words: [Str]) {
  for word in words {
    type_word(tab, word)
    tab.press("enter")
    tab.press("enter")
  }
}

// Gives up on this many guests, and calls the next.
pub fn give_up_on(tab: BrowserTab, guests: Int) {
  for _ in 0..guests {
    tab.click("Give up")
    tab.press("enter")
  }
}

pub fn text_of(tab: BrowserTab, selector: Str) -> Text { tab.texts(css(selector)).join(" | ") }

// The canvas's description, which says what's in the glass, what's been bought and what's left in
// the bottles.
pub fn picture(tab: BrowserTab) -> Text { tab.name_of(css(".stage canvas")) }

// As in "The glass holds FA: 1 lime, then 1 cherry".
pub fn glass(tab: BrowserTab) -> Text { picture(tab).cut('.').0 }

// The bottles' levels, from cherry to cream.
pub fn levels(tab: BrowserTab) -> List<Int> {
  description = picture(tab)
  (_, some(bottles)) =
    description.cut_text("The bottles have") else panic("no bottles are described")
  bottles.words().list().filter_map(word => word.to_int())
}

// The saved game and all that the page shows of it, for a test that something changes none of it.
pub fn whole_game(tab: BrowserTab) -> (Text?, Text) {
  shown = text_of(tab, ".progress, .money, .speech, .paper, .menu li")
  (tab.stored(:local, "bar"), "{shown} | {picture(tab)}")
}

// Phones that are held either way, tablets and laptops, with sizes on both sides of each change of
// layout.
pub const windows: List<(Int, Int)> = [320, 360, 390, 568, 640, 667, 844, 960, 1280].flat_map(
  width => [320, 390, 520, 640, 800, 1024].map(height => (width, height))
)

// Where a point of the typewriter, the rack or the glass is on the canvas.
pub fn spot(tab: BrowserTab, thing: fn(Layout) -> Place, x: F64, y: F64) -> (F64, F64) {
  canvas = tab.bounding_box(css("canvas"))
  (plan, frame) = fit(canvas.width, canvas.height)
  (scene_x, scene_y) = thing(plan).outward(x, y)
  frame.outward(scene_x, scene_y)
}

// Points of the drawn typewriter, in its own units. They're written out, so that the tests notice
// a key that moves. The return key says SERVE or NEXT.
pub table Drawn   | x: F64 | y: F64 {
  a               | 80     | 248
  b               | 340    | 300
  e               | 165    | 196
  f               | 242    | 248
  n               | 394    | 300
  q               | 57     | 196
  t               | 273    | 196
  spoon           | 489    | 144
  spoon_left_end  | 470    | 144
  spoon_right_end | 510    | 150
  dump            | 59     | 300
  return_key      | 528    | 300
  return_key_top  | 500    | 280
  paper           | 300    | 40
}

pub fn Drawn.point(self) -> (F64, F64) { (@x, @y) }

pub fn point_at_typewriter(tab: BrowserTab, at: (F64, F64)) {
  point = spot(tab, plan => plan.typewriter, at.0, at.1)
  tab.point_at(css("canvas"), point.0, point.1)
}

pub fn click_drawn(tab: BrowserTab, key: Drawn) {
  point_at_typewriter(tab, key.point())
  tab.pointer_down()
  tab.pointer_up()
}

pub fn double_click_drawn(tab: BrowserTab, key: Drawn) {
  point_at_typewriter(tab, key.point())
  tab.double_click(css("canvas"))
}

pub fn tap_drawn(tab: BrowserTab, key: Drawn) {
  point = spot(tab, plan => plan.typewriter, key.x, key.y)
  tab.finger_down(css("canvas"), point.0, point.1)
  tab.finger_up()
}

pub const no_hint = "No hint, since too little is left to finish its word. "
  + "Empty the glass or buy a top-up to go on."

// The labels of the shop's buttons.
pub const buy_cellar = "Buy the cellar for $60"
pub const buy_gramophone = "Buy the gramophone for $80"
pub const buy_deed = "Buy the deed for $300"

// The label of a bottle's tag.
pub fn tag(bottle: Str) -> Text { "Top up {bottle}: 4 measures for $5" }

pub fn in_safe(tab: BrowserTab) -> Text { text_of(tab, ".money span:first-child b") }

// Whether all of these are wholly on a screen that's this high.
pub fn are_in_view(tab: BrowserTab, selector: Str, height: F64) -> Bool {
  boxes = tab.bounding_boxes(css(selector))
  not boxes.is_empty() and boxes.all(box => box.y >= 0.0 and box.y + box.height <= height)
}
