// Which keys pour, and from which bottles.
import test_tabs
import ../fixtures { Save, reader }
import ../helpers { glass, levels, open_bar, text_of, type_word }

with test_tabs

test "each of the 26 letters pours one measure from its own bottle" {
  tab = open_bar()
  var expected: List<Int> = [20, 20, 20, 20, 20, 20]
  for bottle, keys in ["qwasz", "erdx", "tyfgcv", "uhjb", "iknm", "opl"] {
    type_word(tab, keys)
    expected[bottle] -= keys.size
    expect levels(tab) == expected
    expect glass(tab).starts_with("The glass holds {keys.upper_ascii()}:")
    tab.press("delete")
  }
}

test "shortcuts, held keys and other keys pour nothing, but capitals do" {
  tab = open_bar()
  for key in ["ctrl+f", "1", "left", "space"] { tab.press(key) }
  expect tab.is_disabled("Dump")
  tab.key_down("f")
  tab.key_repeat("f")
  tab.key_up("f")
  tab.press("shift+a")
  type_word(tab, "n")
  tab.press("enter")
  expect tab.is_visible("Next guest")
}

test "on a later night too, only a letter changes the bottles, and only a sale the menu" {
  set_time_limit(2m)
  number = each(2, 5)
  tab = Save { night: number, levels: [3, 9, 5, 6, 7, 8], seat: :waiting(reader) }.open()
  speech = text_of(tab, ".speech p")
  type_word(tab, "red")
  tab.click("Hint $2")
  tab.press("enter")
  expect levels(tab) == [3, 6, 5, 6, 7, 8]
  expect glass(tab).starts_with("The glass holds RED:")
  tab.click("Dump")
  expect levels(tab) == [3, 6, 5, 6, 7, 8]
  expect text_of(tab, ".speech p") == speech and text_of(tab, ".hinted") == "R_____"

  type_word(tab, "up")
  tab.click("Give up")
  expect glass(tab) == "The glass is empty"
  type_word(tab, "a")
  expect levels(tab) == [3, 6, 5, 5, 7, 7]
  tab.click("Next guest")
  tab.reload()
  expect levels(tab) == [3, 6, 5, 5, 7, 7]
  expect text_of(tab, ".menu li") == "JULEP" and text_of(tab, ".progress") == "Night {number} $0"
}
