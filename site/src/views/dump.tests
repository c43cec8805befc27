// What a dump does to the order and the hints.
import test_tabs
import ../fixtures { Save }
import ../helpers { open_bar, text_of, type_word }

with test_tabs

test "wasting a bottle makes the guest order something else" {
  tab = open_bar()
  for word in ["tttttttt", "tttttttt", "ttttt"] {
    tab.press("delete")
    type_word(tab, word)
  }

  expect text_of(tab, ".remark") == "The lime bottle is empty."
  tab.click("Dump")
  expect text_of(tab, ".remark") == "There's too little left for that order, so here's a new one."
  expect not text_of(tab, ".parts").contains("lime")
}

test "a dump that loses the hinted word keeps the order, and forgives the hint" {
  tab = Save { night: 2, levels: [9, 9, 9, 1, 9, 9] }.open()
  speech = text_of(tab, ".speech p")
  tab.click("Hint $2")
  type_word(tab, "u")
  tab.press("delete")
  expect text_of(tab, ".remark") == "The hinted word can't be poured now, so those hints are free."
  expect text_of(tab, ".speech p") == speech and speech.contains(" some cream, plus anything")
  type_word(tab, "top")
  tab.press("enter")
  expect text_of(tab, "dl div") == "3 measures $3 | New to the menu $3 | Paid $6"
}
