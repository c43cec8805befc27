// Playing on the drawn typewriter. Double clicks and presses that slide are in clicks.tests.
import test_tabs { css }
import ../helpers { Drawn, click_drawn, glass, open_bar, text_of, type_word }

with test_tabs

test "the drawn keys pour, dump and serve, on a wide screen and a narrow one" {
  tab = open_bar()
  tab.resize(each(1280, 390), 800)
  for key in [Drawn.q, :dump, :paper, :f, :a, :n, :return_key] { click_drawn(tab, key) }
  expect text_of(tab, ".speech p").starts_with("The FAN!")
  expect not tab.overflows_horizontally(css("html"))
}

test "a click on the spoon's key takes one letter, and the DUMP key takes them all" {
  tab = open_bar()
  tab.resize(each(1280, 390), 800)
  type_word(tab, "fable")
  click_drawn(tab, :spoon)
  expect glass(tab).starts_with("The glass holds FABL:")
  click_drawn(tab, :dump)
  expect glass(tab) == "The glass is empty"
}
