import test_tabs { role }
import ../helpers { open_bar, text_of, type_word }

with test_tabs

test "keys pour nothing while the help is open, and the drink can be served afterward" {
  tab = open_bar()
  type_word(tab, "fan")
  tab.click("Help")
  expect tab.is_visible(role(:dialog))
  type_word(tab, "q")
  tab.press("backspace")
  if each(true, false) { tab.press("escape") } else { tab.click("Back to the bar") }
  tab.press("enter")
  expect not tab.is_visible(role(:dialog))
  expect text_of(tab, ".menu li") == "FAN"
}

test "the sound stays off after a reload" {
  tab = open_bar()
  tab.click("Turn sound off")
  tab.reload()
  expect tab.is_visible("Turn sound on")
}
