// Double clicks and double taps, and presses that slide off a button or a drawn key.
import test_tabs { BrowserTab, css, wait }
import ../fixtures { Save, Screen, close_with, open_at }
import ../helpers {
  Drawn, buy_cellar, buy_deed, buy_gramophone, double_click_drawn, give_up_on, glass, in_safe,
  levels, open_bar, picture, point_at_typewriter, tag, text_of, type_word,
}
import ../scene/keyboard { keycaps }

with test_tabs

test "giving up shows an answer, even after a double click" {
  tab = open_bar()
  tab.double_click("Give up")
  expect text_of(tab, ".speech p") == "What a pity. CAM would have done nicely."
}

test "a double click doesn't skip the bill, or give up on the next guest" {
  tab = open_bar()
  type_word(tab, "fan")
  tab.double_click("Serve")
  expect text_of(tab, "dl div:last-child") == "Paid $8"
  expect text_of(tab, ".money") == "Safe $8 Rent $15"
  tab.double_click("Next guest")
  expect text_of(tab, ".speech h2") == "Miss Clover" and text_of(tab, ".remark") == ""
  expect tab.is_visible(css(".advice"))
}

test "a double click doesn't skip the night's takings" {
  tab = Save { night: 5, levels: [0, 0, 0, 1, 0, 2] }.open()
  type_word(tab, "hop")
  tab.press("enter")
  tab.double_click("Next guest")
  expect text_of(tab, ".speech p").starts_with("We've run dry!")
}

test "a double click pours a letter twice, but serves only once" {
  tab = open_bar()
  double_click_drawn(tab, :q)
  expect glass(tab) == "The glass holds QQ: 2 shaken"
  tab.press("delete")
  type_word(tab, "fan")
  double_click_drawn(tab, :return_key)
  expect tab.is_visible("Next guest")
}

test "a double click on the spoon's key takes two letters" {
  tab = open_bar()
  tab.resize(each(1280, 390), 800)
  type_word(tab, "fabl")
  double_click_drawn(tab, :spoon)
  expect glass(tab).starts_with("The glass holds FA:")
}

test "a double click on NEXT pours nothing when a tall ticket moves the keys" {
  tab = open_bar()
  tab.resize(320, 800)
  give_up_on(tab, 1)
  tab.click("Give up")
  double_click_drawn(tab, :return_key_top)
  expect tab.is_visible("Serve")
  expect glass(tab) == "The glass is empty"
}

// How far the night has got. It leaves out the order, which depends on luck.
fn how_far_on(tab: BrowserTab) -> Text {
  stools = tab.name_of(css(".stools"))
  buttons = text_of(tab, ".controls button")
  "{stools}. {buttons}. {text_of(tab, ".hinted")}. {picture(tab)}"
}

// Clicks the top of the drawn return key, or else the button that does the same.
fn click_to_go_on(tab: BrowserTab, is_drawn: Bool, is_double: Bool) {
  target = css(if is_drawn { "canvas" } else { ".controls .primary" })
  if is_drawn {
    point_at_typewriter(tab, Drawn.return_key_top.point())
  } else {
    tab.point_at(target, 60, 4)
  }

  if is_double {
    tab.double_click(target)
  } else {
    tab.pointer_down()
    tab.pointer_up()
  }
}

test "a double click goes on just as far as a single one, at every step of a night" {
  set_time_limit(6m)

  // A taller ticket moves the keys on the first of these, and scrolls the page on the second.
  (width, height) = each((320, 800), (360, 640))
  is_drawn = each(true, false)
  tab = open_bar()
  tab.set_frame_rate(1)
  tab.resize(width, height)
  type_word(tab, "fan")

  // That's one drink to serve, eight guests to see out, and the next night to open.
  for step in 0..10 {
    if step > 0 and tab.is_visible("Give up") { tab.click("Give up") }
    saved = tab.stored(:local, "bar")
    before = how_far_on(tab)
    click_to_go_on(tab, is_drawn, is_double: false)
    after = how_far_on(tab)
    expect after != before

    tab.store(:local, "bar", saved)
    wait(1s)
    click_to_go_on(tab, is_drawn, is_double: true)
    expect how_far_on(tab) == after
    wait(1s)
  }

  expect how_far_on(tab).starts_with("0 served, 8 to go.")
}

test "a double click buys one top-up" {
  tab = Save { night: 2, safe: 50 }.open()
  tab.double_click(tag("lime"))
  expect levels(tab) == [9, 9, 13, 9, 9, 9]
    and in_safe(tab) == "$45"
    and text_of(tab, ".remark") == ""
}

test "a finger buys a top-up, and a double tap buys one" {
  tab = Save { night: 2, safe: 50 }.open()
  tab.resize(390, 844)
  wait(1s)
  tab.tap(tag("soda"))
  tab.tap(tag("soda"))
  expect levels(tab) == [9, 9, 9, 13, 9, 9] and in_safe(tab) == "$45"
  wait(1s)
  tab.tap(tag("soda"))
  expect levels(tab) == [9, 9, 9, 17, 9, 9] and in_safe(tab) == "$40"
}

test "a double click opens the shop, and another buys one thing" {
  tab = close_with(500)
  tab.resize(each(1280, 360), 700)
  tab.double_click("Shop")
  expect text_of(tab, ".shop h2") == "The shop Safe $500"
  wait(1s)
  tab.double_click(buy_cellar)
  expect text_of(tab, ".shop h2") == "The shop Safe $440"
  wait(1s)
  tab.tap(buy_gramophone)
  expect text_of(tab, ".shop h2") == "The shop Safe $360"
  expect not tab.overflows_horizontally(css("html, .shop"))
  wait(1s)
  tab.double_click("Back to the bar")
  expect tab.is_visible("Open for night 3") and text_of(tab, ".remark") == ""
}

test "the ending outlasts a double press on the deed" {
  set_time_limit(2m)
  tab = close_with(700, drinks: 52)
  tab.resize(each(1280, 360), 700)
  tab.click("Shop")
  wait(1s)
  if each(true, false) {
    tab.double_click(buy_deed)
  } else {
    tab.press_in(buy_deed, "enter")
    tab.press("enter")
  }

  wait(1s)
  expect text_of(tab, ".ending > h2") == "The bar is yours"
  tab.reload()
  expect text_of(tab, ".money") == "Safe $400"
}

test "after a press that slides off a button, Enter still serves" {
  tab = open_bar()
  type_word(tab, "fan")
  tab.drag(each("Give up", "Dump", "Hint $2", "Help"), css(".speech"))
  tab.press("enter")
  expect text_of(tab, "dl div")
    == "3 measures $3 | New to the menu $3 | Nothing spilled $2 | Paid $8"
}

test "a press that slides off a tag buys nothing, and nor does the Enter after it" {
  tab = Save { night: 2, safe: 50 }.open()
  type_word(tab, "hop")
  tab.drag(tag("violet"), css(".speech"))
  tab.press("enter")
  expect text_of(tab, "dl div:last-child") == "Paid $8" and in_safe(tab) == "$58"
}

// The saved game, the open dialog, the remark and whatever has the focus.
fn what_decides_the_next_key(tab: BrowserTab) -> (Text?, List<Text>) {
  shown = ["dialog > h2", ".remark", ":focus:not(main)"].map(selector => text_of(tab, selector))
  (tab.stored(:local, "bar"), shown + ["{tab.count(css("button:focus"))} buttons have the focus"])
}

// The buttons are found on the page, so this covers any that's added later.
test "a press that slides off any button changes nothing, wherever the focus is" {
  set_time_limit(6m)
  tab = open_at(each(Screen.all))
  if each(false, true) { tab.press("tab") }
  before = what_decides_the_next_key(tab)
  within = if tab.count(css("dialog")) > 0 { "dialog" } else { "main" }
  origin = tab.bounding_box(css(within))
  for box in tab.bounding_boxes(css("{within} button")) {
    (x, y) = (box.x - origin.x + box.width / 2.0, box.y - origin.y + box.height / 2.0)
    tab.point_at(css(within), x, y)
    tab.pointer_down()

    // This is the window's corner, which is outside any dialog.
    tab.point_at(css(within), 2.0 - origin.x, 2.0 - origin.y)
    tab.pointer_up()
    expect what_decides_the_next_key(tab) == before
  }
}

fn slide_on_typewriter(tab: BrowserTab, from: (F64, F64), to: (F64, F64)) {
  point_at_typewriter(tab, from)
  tab.pointer_down()
  point_at_typewriter(tab, to)
  tab.pointer_up()
}

test "a press that slides off any drawn key, or onto one, changes nothing" {
  set_time_limit(3m)
  tab = open_bar()
  tab.set_frame_rate(1)
  type_word(tab, "fan")
  paper = Drawn.paper.point()
  for cap in keycaps { slide_on_typewriter(tab, paper, (cap.x, cap.y)) }
  expect glass(tab).starts_with("The glass holds FAN:")

  tab.focus("Help")
  before = what_decides_the_next_key(tab)
  for at, cap in keycaps {
    next = keycaps[(at + 1) % keycaps.size]
    for end in [paper, (next.x, next.y)] {
      slide_on_typewriter(tab, (cap.x, cap.y), end)
      expect what_decides_the_next_key(tab) == before
    }
  }

  // A press that stays on its key counts, and the Enter after it isn't Help's.
  slide_on_typewriter(tab, Drawn.spoon_left_end.point(), Drawn.spoon_right_end.point())
  tab.press("enter")
  expect text_of(tab, ".remark").starts_with("FA isn't in the bar's word list.")
}
