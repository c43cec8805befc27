// A press that's thought better of.
import test_tabs { BrowserTab, css, wait }
import ../fixtures { Save, cuts_game }
import ../helpers { open_bar, text_of, type_word, what_decides_the_next_key }

with test_tabs

test "after a press that slides off a button, Enter still serves" {
  tab = open_bar()
  type_word(tab, "fan")
  tab.drag(each("Give up", "Dump", "Hint $2", "Help"), css(".speech"))
  tab.press("enter")
  expect text_of(tab, "dl div")
    == "3 measures $3 | New to the menu $3 | Nothing spilled $2 | Paid $8"
}

test "a button that's reached by Tab takes its own Enter" {
  tab = open_bar()
  type_word(tab, "fan")
  for _ in 0..6 { tab.press("tab") }
  expect tab.is_focused("Give up")
  tab.press("enter")
  expect text_of(tab, ".speech p") == "What a pity. CAM would have done nicely."
}

type Screen = ordering | pouring | bill | closing | help | shop | ending

fn open_at(screen: Screen) -> BrowserTab {
  closed_game = Save { night: 2, seat: :closed, safe: 500, owned: ["deed"] }
  tab = (if screen is :closing | :shop | :ending { closed_game } else { cuts_game }).open()
  tab.set_frame_rate(1)
  if screen is :pouring | :bill { type_word(tab, "cuts") }
  if screen == :bill { tab.press("enter") }
  if screen == :help { tab.click("Help") }
  if screen is :shop | :ending { tab.click("Shop") }
  wait(1s)
  if screen == :ending { tab.click("See the ending") }
  wait(1s)
  tab
}

// The buttons are found on the page, so this covers any that's added later.
test "a press that slides off any button changes nothing, wherever the focus is" {
  set_time_limit(6m)
  tab = open_at(each(Screen.all))
  if each(false, true) { tab.press("tab") }
  before = what_decides_the_next_key(tab)
  within = if tab.count(css("dialog")) > 0 { "dialog" } else { "main" }
  origin = tab.bounding_box(css(within))
  for box in tab.bounding_boxes(css("{within} button")) {
    (x, y) = (box.x - origin.x + box.width / 2.0, box.y - origin.y + box.height / 2.0)
    tab.point_at(css(within), x, y)
    tab.pointer_down()

    // This is the window's corner, which is outside any dialog.
    tab.point_at(css(within), 2.0 - origin.x, 2.0 - origin.y)
    tab.pointer_up()
    expect what_decides_the_next_key(tab) == before
  }
}
