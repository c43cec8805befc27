// What the canvas shows, read back from its pixels.
import test_tabs { BrowserTab, css, wait }
import ../fixtures { Save }
import ../helpers { Drawn, open_bar, picture, spot, text_of, type_word }
import ../scene/layout { Layout, Place }

with test_tabs

fn color_in(tab: BrowserTab, thing: fn(Layout) -> Place, x: F64, y: F64) -> (Int, Int, Int) {
  point = spot(tab, thing, x, y)
  color = tab.color_at(css("canvas"), point.0, point.1)
  (color.r, color.g, color.b)
}

const cherry = (240, 78, 98)
const mango = (255, 168, 46)
const lime = (150, 214, 64)
const soda = (92, 200, 240)

// This looks to the left of the key's letter.
fn key_color(tab: BrowserTab, key: Drawn) -> (Int, Int, Int) {
  color_in(tab, plan => plan.typewriter, key.x - 15.0, key.y)
}

test "only the keys that the order calls for are lit" {
  tab = open_bar()
  wait(1s)
  expect key_color(tab, :q) == cherry
  expect key_color(tab, :e) == (29, 30, 36)
  expect key_color(tab, :t) == lime
}

// The color of each of the lowest measures, from the bottom up.
fn glass_colors(tab: BrowserTab, count: Size) -> List<(Int, Int, Int)> {
  List.filled_by(count, at => color_in(tab, plan => plan.glass, -16, F64(-22 - 29 * at)))
}

test "the glass fills with layers, and a doubled letter blends them for good" {
  tab = open_bar()
  type_word(tab, "tre")
  wait(2s)
  expect glass_colors(tab, 3) == [lime, mango, mango]
  expect glass_colors(tab, 4)[3] != mango

  // This is the geometric mean of one lime and three mangoes.
  shaken = (223, 178, 50)
  type_word(tab, "es")
  wait(2s)
  expect glass_colors(tab, 5) == [shaken, shaken, shaken, shaken, cherry]
  expect picture(tab)
    == "The glass holds TREES: 4 shaken, then 1 cherry. "
      + "The bottles have 19 cherry, 17 mango, 19 lime, 20 soda, 20 violet, 20 cream."
  tab.reload()
  wait(2s)
  expect glass_colors(tab, 5) == [shaken, shaken, shaken, shaken, cherry]
}

// The colors under the paper's letters, from left to right. The paper slides as the glass fills.
fn paper_colors(tab: BrowserTab, measures: Int) -> List<(Int, Int, Int)> {
  left = 268.5 - 10.5 * F64(measures)
  List
    .filled_by(8, at => color_in(tab, plan => plan.typewriter, left + F64(21 * at), 64.5))
    .filter(color => [cherry, mango, lime, soda].has(color))
}

test "the paper and the glass lose the same measure to each spoonful" {
  tab = open_bar()
  type_word(tab, "fabe")
  poured = [lime, cherry, soda, mango]
  for left in reverse 0..=4 {
    wait(1250ms)
    expect paper_colors(tab, left) == poured[..left]
    expect glass_colors(tab, 4).filter(color => poured.has(color)) == poured[..left]
    tab.press("backspace")
  }
}

test "each spoonful is seen to leave over the rim, and then it's gone" {
  tab = open_bar()
  tab.resize(each(1280, 390), 800)
  tab.set_frame_rate(20)
  type_word(tab, "fab")
  wait(1s)
  before = color_in(tab, plan => plan.glass, 20, -296)
  tab.press("backspace")
  wait(250ms)
  tab.press("backspace")
  var seen = List<(Int, Int, Int)>()
  for _ in 0..22 {
    wait(50ms)
    seen.push(color_in(tab, plan => plan.glass, 20, -296))
  }

  expect seen.has(soda) and seen.has(cherry) and seen.last() == before
}

test "a bottle's level drops a mark for each measure, and dumping puts none back" {
  tab = open_bar()
  type_word(tab, "red")
  tab.press("delete")
  wait(2s)

  // The 17th mark is at 60.
  expect color_in(tab, plan => plan.rack, 150, 66) == mango
  expect color_in(tab, plan => plan.rack, 150, 57) != mango
  expect color_in(tab, plan => plan.rack, 50, 42) == cherry
  expect glass_colors(tab, 1) != [mango]
}

test "the guest who's drawn is the one who's speaking, until the next is called" {
  tab = open_bar()
  fox = (232, 121, 47)
  rabbit = (230, 220, 207)
  tab.click("Give up")
  wait(2s)
  expect text_of(tab, ".speech h2") == "Mr. Reynard"
  expect color_in(tab, plan => plan.guest, 0, -175) == fox
  tab.click("Next guest")
  wait(2s)
  expect text_of(tab, ".speech h2") == "Miss Clover"
  expect color_in(tab, plan => plan.guest, 0, -175) == rabbit
}

test "a glass that's dumped in the middle of a shake leaves nothing in the next" {
  tab = open_bar()
  type_word(tab, "tree")
  wait(700ms)
  tab.press("delete")
  type_word(tab, "as")
  wait(2s)
  expect glass_colors(tab, 2) == [cherry, cherry]
}

test "a shake takes a moment, unless less motion has been asked for" {
  is_still = each(false, true)
  tab = open_bar()
  tab.set_reduced_motion(is_still)
  wait(1s)
  type_word(tab, "tree")
  wait(300ms)
  expect (glass_colors(tab, 1) == [(223, 178, 50)]) == is_still
}

test "each thing that's been bought shows in the room, on a wide screen and a narrow one" {
  (ware, shown) = each(
    ("cellar", [true, false, false]),
    ("gramophone", [false, true, false]),
    ("deed", [false, false, true]),
  )
  tab = Save { night: 2, safe: 0, owned: [ware] }.open()
  tab.resize(each(1280, 390), 800)
  expect picture(tab).contains("The {ware} is yours.")

  // The paper slides across the room as the glass fills.
  for word in ["", "explored"] {
    type_word(tab, word)
    wait(1s)

    // These are the mark on a cask, the throat of the horn and the seal.
    expect shown == [
      color_in(tab, plan => plan.cellar, 0, -43) == lime,
      color_in(tab, plan => plan.gramophone, -20, -117) == (90, 44, 23),
      color_in(tab, plan => plan.deed, -15, -21) == (179, 25, 47),
    ]
  }
}
