// The header, with its help and the sound's switch.
import test_tabs { css, role }
import ../fixtures { Save, reader }
import ../helpers { open_bar, text_of, type_word, whole_game }

with test_tabs

test "keys pour nothing while the help is open, and the drink can be served afterward" {
  tab = open_bar()
  type_word(tab, "fan")
  tab.click("Help")
  expect tab.is_visible(role(:dialog))
  type_word(tab, "q")
  tab.press("backspace")
  tab.press("delete")
  if each("escape", "enter", none) is some(key) {
    tab.press(key)
  } else {
    tab.click("Back to the bar")
  }

  tab.press("enter")
  expect not tab.is_visible(role(:dialog))
  expect text_of(tab, ".menu li") == "FAN"
}

test "the sound stays off after a reload" {
  tab = open_bar()
  tab.click("Turn sound off")
  tab.reload()
  expect tab.is_visible("Turn sound on")
}

test "the safe and the rent fit in the header, at any size" {
  (width, height) = each((320, 700), (667, 375), (650, 600), (1030, 700))
  tab = Save { night: 12, paid: [13, 13, 13], safe: 1234 }.open()
  tab.resize(width, height)
  expect text_of(tab, ".money") == "Safe $1234 Rent $35"
  expect not tab.overflows_horizontally(css("html, header, .progress"))
  expect tab.bounding_box(css("header")).height <= 67.0
}

test "the help explains the money, and opens at its top on a phone" {
  tab = open_bar()
  tab.resize(360, 640)
  tab.click("Help")
  help = text_of(tab, ".help")
  expect help.contains("the rent comes out at closing")
  expect help.contains("a top-up of 4 measures for $5, up to 20")
  expect help.contains("Save $300, put 50 drinks on the menu")
  expect tab.bounding_box(css(".help h2")).y > 0.0
}

test "the help says which key spoons, and which dumps" {
  tab = open_bar()
  tab.click("Help")
  help = text_of(tab, ".help")
  expect help.contains("Backspace or SPOON takes out the top measure")
  expect help.contains("Delete or DUMP empties the whole glass")
}

test "the sound's switch and the help leave the game as it was" {
  tab = Save { night: 2, levels: [3, 9, 5, 6, 7, 8], seat: :waiting(reader) }.open()
  type_word(tab, "r")
  before = whole_game(tab)
  expect before.1.contains("five parts mango") and before.1.contains("JULEP | The glass holds R:")
  for button in ["Turn sound off", "Turn sound on", "Help", "Back to the bar"] {
    tab.click(button)
    expect whole_game(tab) == before
  }

  tab.reload()
  expect whole_game(tab) == before
}
