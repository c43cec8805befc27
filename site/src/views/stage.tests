import test_tabs { BrowserTab, css, wait }
import ../fixtures { Save, SavedSeat, hop, menu_of, tinkered }
import ../helpers {
  Drawn, click_drawn, give_up_on, glass, open_bar, picture, serve_all, spot, tag, tap_drawn,
  text_of, type_word, windows,
}
import ../scene/layout { Layout, Place }

with test_tabs

fn color_in(tab: BrowserTab, thing: fn(Layout) -> Place, x: F64, y: F64) -> (Int, Int, Int) {
  point = spot(tab, thing, x, y)
  color = tab.color_at(css("canvas"), point.0, point.1)
  (color.r, color.g, color.b)
}

const cherry = (240, 78, 98)
const mango = (255, 168, 46)
const lime = (150, 214, 64)
const soda = (92, 200, 240)

test "the drawn keys pour, dump and serve, on a wide screen and a narrow one" {
  tab = open_bar()
  tab.resize(each(1280, 390), 800)
  for key in [Drawn.q, :dump, :paper, :f, :a, :n, :return_key] { click_drawn(tab, key) }
  expect text_of(tab, ".speech p").starts_with("The FAN!")
  expect not tab.overflows_horizontally(css("html"))
}

test "each click on the spoon's key takes one letter, and the DUMP key takes them all" {
  tab = open_bar()
  tab.resize(each(1280, 390), 800)
  type_word(tab, "fable")
  click_drawn(tab, :spoon)
  expect glass(tab).starts_with("The glass holds FABL:")
  click_drawn(tab, :dump)
  expect glass(tab) == "The glass is empty"
}

// Whether all of these are wholly on a screen that's this high.
fn are_in_view(tab: BrowserTab, selector: Str, height: F64) -> Bool {
  boxes = tab.bounding_boxes(css(selector))
  not boxes.is_empty() and boxes.all(box => box.y >= 0.0 and box.y + box.height <= height)
}

test "on a phone a slip is spooned out by touch, and nothing needs a scroll up to the closing bill" {
  set_time_limit(2m)
  tab = open_bar()
  tab.resize(390, 800)
  for key in [Drawn.f, :a, :b, :spoon, :n, :return_key] {
    expect are_in_view(tab, ".speech, .ticket, canvas", 800)
    tap_drawn(tab, key)
  }

  expect text_of(tab, "dl div:last-child") == "Paid $6"
  tab.tap("Next guest")
  give_up_on(tab, 6)
  tab.click("Give up")
  wait(1s)
  tab.tap("Close up")
  expect text_of(tab, ".controls button") == "Open for night 1 | Shop"
  expect are_in_view(tab, "header, .speech, .paper, .controls button", 800)
}

test "on a phone the closing bill's buttons are in view, however far the page was scrolled" {
  (width, height, scroll) = each((390, 800, 400), (390, 800, 2000), (360, 640, 110))
  seat = SavedSeat.turned_down(hop)
  tab = Save { night: 5, paid: [5, 5, 5, 5], missed: 4, seat, menu: menu_of(120) }.open()
  tab.resize(width, height)
  tab.scroll_by(css(".paper"), 0, F64(scroll))
  wait(1s)
  tab.press("enter")
  wait(1s)
  expect text_of(tab, ".controls button") == "Open for night 5 | Shop"
  expect are_in_view(tab, ".controls button", F64(height))
  expect tab.bounding_box(css(".menu li:last-child")).overlaps(tab.bounding_box(css(".menu")))
  tab.tap("Shop")
  expect tab.is_visible("Back to the bar")
}

test "in a short window both closing buttons are in view, and each works" {
  set_time_limit(3m)
  (width, height) = each((800, 390), (844, 390), (667, 375), (1280, 600), (390, 800))
  tab = open_bar()
  tab.resize(width, height)
  serve_all(tab, ["fan"])
  give_up_on(tab, 6)
  tab.click("Give up")
  tab.click("Close up")
  wait(1s)
  expect text_of(tab, ".controls button") == "Open for night 1 | Shop"
  expect are_in_view(tab, ".controls button", F64(height))
  tab.click("Shop")
  wait(1s)
  tab.click("Back to the bar")
  wait(1s)
  tab.click("Open for night 1")
  expect text_of(tab, ".progress") == "Night 1 $0"
}

// Turns the wheel, after which the closing buttons have to be in view.
fn scroll_closed_bar(tab: BrowserTab, distance: F64, height: F64) {
  tab.scroll_by(css(".controls"), 0, distance)
  expect are_in_view(tab, ".controls button", height)
}

test "in any window the closing buttons stay in view, and the whole bill can be read clear of them" {
  set_time_limit(6m)
  save = Save { night: 5, paid: [5, 5, 5, 5], missed: 3, menu: menu_of(60), safe: 0 }
  tab = save.open()
  give_up_on(tab, 1)
  for (width, height) in windows {
    tab.resize(width, height)
    expect are_in_view(tab, ".controls button", F64(height))
    scroll_closed_bar(tab, -5000, F64(height))

    // The lines between these two pass through the same gap.
    for line in [".paper dl:first-child > :first-child", ".accounts > :last-child"] {
      box = tab.bounding_box(css(line))
      hidden = box.y + box.height - tab.bounding_box(css(".controls")).y
      if hidden > 0.0 { scroll_closed_bar(tab, hidden + 1.0, F64(height)) }
      shown = tab.bounding_box(css(line))
      expect are_in_view(tab, line, F64(height))
      expect not tab.bounding_boxes(css("header, .controls")).any(it => it.overlaps(shown))
    }

    scroll_closed_bar(tab, 5000, F64(height))
  }
}

// This looks to the left of the key's letter.
fn key_color(tab: BrowserTab, key: Drawn) -> (Int, Int, Int) {
  color_in(tab, plan => plan.typewriter, key.x - 15.0, key.y)
}

test "only the keys that the order calls for are lit" {
  tab = open_bar()
  wait(1s)
  expect key_color(tab, :q) == cherry
  expect key_color(tab, :e) == (29, 30, 36)
  expect key_color(tab, :t) == lime
}

// The color of each of the lowest measures, from the bottom up.
fn glass_colors(tab: BrowserTab, count: Size) -> List<(Int, Int, Int)> {
  List.filled_by(count, at => color_in(tab, plan => plan.glass, -16, F64(-22 - 29 * at)))
}

test "the glass fills with layers, and a doubled letter blends them for good" {
  tab = open_bar()
  type_word(tab, "tre")
  wait(2s)
  expect glass_colors(tab, 3) == [lime, mango, mango]
  expect glass_colors(tab, 4)[3] != mango

  // This is the geometric mean of one lime and three mangoes.
  shaken = (223, 178, 50)
  type_word(tab, "es")
  wait(2s)
  expect glass_colors(tab, 5) == [shaken, shaken, shaken, shaken, cherry]
  expect picture(tab)
    == "The glass holds TREES: 4 shaken, then 1 cherry. "
      + "The bottles have 19 cherry, 17 mango, 19 lime, 20 soda, 20 violet, 20 cream."
  tab.reload()
  wait(2s)
  expect glass_colors(tab, 5) == [shaken, shaken, shaken, shaken, cherry]
}

// The colors under the paper's letters, from left to right. The paper slides as the glass fills.
fn paper_colors(tab: BrowserTab, measures: Int) -> List<(Int, Int, Int)> {
  left = 268.5 - 10.5 * F64(measures)
  List
    .filled_by(8, at => color_in(tab, plan => plan.typewriter, left + F64(21 * at), 64.5))
    .filter(color => [cherry, mango, lime, soda].has(color))
}

test "the paper and the glass lose the same measure to each spoonful" {
  tab = open_bar()
  type_word(tab, "fabe")
  poured = [lime, cherry, soda, mango]
  for left in reverse 0..=4 {
    wait(1250ms)
    expect paper_colors(tab, left) == poured[..left]
    expect glass_colors(tab, 4).filter(color => poured.has(color)) == poured[..left]
    tab.press("backspace")
  }
}

test "each spoonful is seen to leave over the rim, and then it's gone" {
  tab = open_bar()
  tab.resize(each(1280, 390), 800)
  tab.set_frame_rate(20)
  type_word(tab, "fab")
  wait(1s)
  before = color_in(tab, plan => plan.glass, 20, -296)
  tab.press("backspace")
  wait(250ms)
  tab.press("backspace")
  var seen = List<(Int, Int, Int)>()
  for _ in 0..22 {
    wait(50ms)
    seen.push(color_in(tab, plan => plan.glass, 20, -296))
  }

  expect seen.has(soda) and seen.has(cherry) and seen.last() == before
}

test "a bottle's level drops a mark for each measure, and dumping puts none back" {
  tab = open_bar()
  type_word(tab, "red")
  tab.press("delete")
  wait(2s)

  // The 17th mark is at 60.
  expect color_in(tab, plan => plan.rack, 150, 66) == mango
  expect color_in(tab, plan => plan.rack, 150, 57) != mango
  expect color_in(tab, plan => plan.rack, 50, 42) == cherry
  expect glass_colors(tab, 1) != [mango]
}

test "the guest who's drawn is the one who's speaking, until the next is called" {
  tab = open_bar()
  fox = (232, 121, 47)
  rabbit = (230, 220, 207)
  tab.click("Give up")
  wait(2s)
  expect text_of(tab, ".speech h2") == "Mr. Reynard"
  expect color_in(tab, plan => plan.guest, 0, -175) == fox
  tab.click("Next guest")
  wait(2s)
  expect text_of(tab, ".speech h2") == "Miss Clover"
  expect color_in(tab, plan => plan.guest, 0, -175) == rabbit
}

test "a glass that's dumped in the middle of a shake leaves nothing in the next" {
  tab = open_bar()
  type_word(tab, "tree")
  wait(700ms)
  tab.press("delete")
  type_word(tab, "as")
  wait(2s)
  expect glass_colors(tab, 2) == [cherry, cherry]
}

test "a shake takes a moment, unless less motion has been asked for" {
  is_still = each(false, true)
  tab = open_bar()
  tab.set_reduced_motion(is_still)
  wait(1s)
  type_word(tab, "tree")
  wait(300ms)
  expect (glass_colors(tab, 1) == [(223, 178, 50)]) == is_still
}

test "on a phone the order, the glass and the keys stay in view together while a top-up is bought" {
  // The shorter screens have to be scrolled past the header, as they did before there was a safe.
  (width, height, scroll) = each((390, 844, 0), (360, 740, 0), (390, 664, 110), (360, 640, 110))
  tab = Save { night: 12, paid: [13, 13, 13], seat: :waiting(tinkered), safe: 1234 }.open()
  tab.resize(width, height)
  tab.scroll_by(css(".ticket"), 0, F64(scroll))
  wait(1s)
  tab.tap("Top up lime: 4 measures for $5")
  expect text_of(tab, ".money") == "Safe $1229 Rent $35"
  for box in tab.bounding_boxes(css(".ticket, canvas")) {
    expect box.y >= 0.0 and box.y + box.height <= F64(height)
  }

  expect not tab.overflows_horizontally(css("html, header, .progress"))
}

test "each tag hangs on its own bottle, on a wide screen and a narrow one" {
  tab = open_bar()
  tab.resize(each(1280, 390), 800)
  wait(1s)
  canvas = tab.bounding_box(css("canvas"))
  tags = tab.bounding_boxes(css(".top-ups button"))
  expect tags.size == 6
  for at, tag in tags {
    (x, y) = spot(tab, plan => plan.rack, F64(50 + 100 * at), 225)
    expect (tag.x + tag.width / 2.0).is_near(canvas.x + x, 1.0)
    expect (tag.y + tag.height / 2.0).is_near(canvas.y + y, 1.0)
  }
}

test "each thing that's been bought shows in the room, on a wide screen and a narrow one" {
  (ware, shown) = each(
    ("cellar", [true, false, false]),
    ("gramophone", [false, true, false]),
    ("deed", [false, false, true]),
  )
  tab = Save { night: 2, safe: 0, owned: [ware] }.open()
  tab.resize(each(1280, 390), 800)
  expect picture(tab).contains("The {ware} is yours.")

  // The paper slides across the room as the glass fills.
  for word in ["", "explored"] {
    type_word(tab, word)
    wait(1s)

    // These are the mark on a cask, the throat of the horn and the seal.
    expect shown == [
      color_in(tab, plan => plan.cellar, 0, -43) == lime,
      color_in(tab, plan => plan.gramophone, -20, -117) == (90, 44, 23),
      color_in(tab, plan => plan.deed, -15, -21) == (179, 25, 47),
    ]
  }
}
