// The shop, and the ending that comes with the deed.
import test_tabs { BrowserTab, css, role, wait }
import ../fixtures { close_with, menu_of }
import ../helpers {
  buy_cellar, buy_deed, buy_gramophone, give_up_on, levels, open_bar, serve_all, text_of, type_word,
}

with test_tabs

test "the shop says what each thing does and costs, and what's lacking for it" {
  tab = close_with(70)
  tab.click("Shop")
  expect text_of(tab, ".shop h2") == "The shop Safe $70"
  expect tab.texts(css(".shop li")) == [
    "A cellar Every night opens with 2 more measures in each bottle, up to 20. Buy $60",
    "A gramophone A guest whose bill has no hints on it tips $2. Buy $80 You need $10 more in the safe.",
    "The deed The bar is yours, and there's no more rent. It takes 50 drinks on the menu. Buy $300 "
      + "You need $230 more in the safe and 49 more drinks on the menu.",
  ]
}

test "a gramophone that costs too much is refused, and a cellar is sold once" {
  tab = close_with(70)
  saved = tab.stored(:local, "bar")
  tab.click("Shop")
  wait(1s)
  tab.click(buy_gramophone)
  expect text_of(tab, ".refused") == "Not sold. You need $10 more in the safe."
  expect tab.stored(:local, "bar") == saved
  tab.click(buy_cellar)
  expect text_of(tab, ".shop h2") == "The shop Safe $10" and text_of(tab, ".shop b") == "Yours"
  expect not tab.is_visible(buy_cellar)
  tab.click("Back to the bar")
  expect text_of(tab, ".accounts div") == "Rent −$20 | Left in the safe $10"
  expect text_of(tab, ".progress") == "Night 2 $25" and text_of(tab, ".remark") == ""
  tab.press("enter")
  expect text_of(tab, ".progress, .money") == "Night 3 $0 | Safe $10 Rent $25"
  expect levels(tab) == [16; 6]
}

test "the deed needs 50 drinks, and then there's no rent" {
  set_time_limit(2m)
  tab = close_with(300, drinks: 49)
  tab.click("Shop")
  wait(1s)
  tab.click(buy_deed)
  expect text_of(tab, ".refused") == "Not sold. You need 1 more drink on the menu."
  expect text_of(tab, ".money") == "Safe $300"
  tab.close()

  owner = close_with(300, drinks: 50)
  owner.click("Shop")
  wait(1s)
  owner.click(buy_deed)
  expect text_of(owner, ".ending > h2") == "The bar is yours"
  owner.click("Take the keys")
  expect text_of(owner, ".money") == "Safe $0"
  owner.press("enter")
  expect text_of(owner, ".progress, .money") == "Night 3 $0 | Safe $0"

  // Each answer is spelled out by hints, after a dump, so it pays the minimum.
  for _ in 0..5 {
    type_word(owner, "q")
    owner.press("delete")
    while owner.is_enabled("Hint $2") { owner.click("Hint $2") }
    serve_all(owner, [text_of(owner, ".hinted").lower_ascii()])
  }

  give_up_on(owner, 3)
  expect text_of(owner, ".accounts div") == "Left in the safe $5"
  owner.click("Open for night 4")
}

test "typing buys nothing, Tab and Enter do, and Enter alone opens the next night" {
  tab = close_with(500)
  type_word(tab, "buy")
  tab.press_in("Shop", "enter")
  wait(1s)
  for key in ["c", "1", "space", "enter"] { tab.press(key) }
  expect text_of(tab, ".shop h2") == "The shop Safe $500"
  for key in ["tab", "enter", "enter", "space"] { tab.press(key) }
  expect text_of(tab, ".shop h2") == "The shop Safe $440"
  tab.press("escape")
  tab.press("enter")
  expect text_of(tab, ".progress, .money") == "Night 3 $0 | Safe $440 Rent $25"
}

test "the shop shuts when another tab opens the bar" {
  tab = close_with(500)
  tab.click("Shop")
  expect tab.is_visible(role(:dialog))
  open_bar().press("enter")
  expect not tab.is_visible(role(:dialog)) and text_of(tab, ".money") == "Safe $500 Rent $25"
}

fn ending_color(tab: BrowserTab, x: F64, y: F64) -> (Int, Int, Int) {
  scale = tab.bounding_box(css(".ending canvas")).width / 600.0
  color = tab.color_at(css(".ending canvas"), x * scale, y * scale)
  (color.r, color.g, color.b)
}

test "the ending tells the player's own story, and can be seen again" {
  set_time_limit(2m)
  tab = close_with(700, drinks: 52)
  tab.resize(each(1280, 360), 700)
  tab.click("Shop")
  wait(1s)
  if each(true, false) { tab.click(buy_deed) } else { tab.press_in(buy_deed, "enter") }
  expect text_of(tab, ".ending .speech p").contains("that first {menu_of(1)[0].upper_ascii()}.")
  expect text_of(tab, ".ending > p")
    .starts_with("You've reached night 2, with 52 drinks on the menu and a best till of $45.")
  expect tab.count(css(".ending li")) == 52 and not tab.overflows_horizontally(css(".ending"))

  // The keys shine as they come across the counter.
  wait(500ms)
  before = ending_color(tab, 300, 320)
  wait(4s)
  expect ending_color(tab, 300, 320).1 > before.1 + 40

  tab.reload()
  expect text_of(tab, ".money") == "Safe $400" and not tab.is_visible(css(".ending"))
  tab.click("Shop")
  wait(1s)
  tab.click("See the ending")
  expect text_of(tab, ".ending > h2") == "The bar is yours"
  tab.press("escape")
  tab.press("enter")
  expect text_of(tab, ".progress, .money") == "Night 3 $0 | Safe $400"
}
