import test_tabs
import ./fixtures { second_night }
import ./helpers { give_up_on, open_bar, text_of, type_word }

with test_tabs

test "the first guest is satisfied by the word that the ticket suggests" {
  tab = open_bar()
  expect text_of(tab, ".speech p")
    == "Good evening. I'll have equal parts lime, cherry and violet, layered in that order."
  expect text_of(tab, ".advice").contains("type FAN, then press Enter")
  type_word(tab, "fan")
  tab.press("enter")
  expect text_of(tab, ".speech p") == "The FAN! Devilishly good. It's going on the menu."
}

test "the ticket lists each part's keys, and is ticked off as the glass fills" {
  tab = second_night.open()
  expect text_of(tab, ".speech p").contains(" two parts lime to one part soda, with cherry on top")
  expect text_of(tab, ".parts li").replace(" ", "") == "2limeCFGTVY|1sodaBHJU|topcherryAQSWZ"
  expect text_of(tab, ".ticked") == ""
  type_word(tab, "cu")
  expect text_of(tab, ".ticked") == "Nothing else"
  type_word(tab, "t")
  expect text_of(tab, ".ticked") == "Exactly 2 : 1 | Nothing else | A listed word"
  type_word(tab, "z")
  expect text_of(tab, ".ticked") == "Exactly 2 : 1 | Nothing else | Top is cherry"
}

test "a refused drink stays in the glass, and the page says why" {
  tab = open_bar()
  tab.press("enter")
  expect text_of(tab, ".remark") == "The glass is empty. Type a word to pour."
  type_word(tab, "va")
  tab.click("Serve")
  expect text_of(tab, ".remark")
    == "VA isn't in the bar's word list. Spoon out a letter (Backspace), or dump it all (Delete)."
  type_word(tab, "n")
  expect text_of(tab, ".remark") == ""
  tab.click("Serve")
  expect tab.is_visible("Next guest")
}

test "shortcuts, held keys and other keys pour nothing, but capitals do" {
  tab = open_bar()
  for key in ["ctrl+f", "1", "left", "space"] { tab.press(key) }
  expect tab.is_disabled("Dump")
  tab.key_down("f")
  tab.key_repeat("f")
  tab.key_up("f")
  tab.press("shift+a")
  type_word(tab, "n")
  tab.press("enter")
  expect tab.is_visible("Next guest")
}

test "hints spell out an answer, and Enter serves it instead of asking for another" {
  tab = open_bar()
  tab.click("Hint $2")
  expect text_of(tab, ".hinted") == "C__"
  tab.press("enter")
  expect text_of(tab, ".hinted") == "C__"
  tab.press_in("Hint $2", "enter")
  tab.click("Hint $2")
  expect text_of(tab, ".hinted") == "CAM" and tab.is_disabled("Hint $2")
}

test "wasting a bottle makes the guest order something else" {
  tab = open_bar()
  for word in ["tttttttt", "tttttttt", "ttttt"] {
    tab.press("delete")
    type_word(tab, word)
  }

  expect text_of(tab, ".remark") == "The lime bottle is empty."
  tab.click("Dump")
  expect text_of(tab, ".remark") == "There's too little left for that order, so here's a new one."
  expect not text_of(tab, ".parts").contains("lime")
}

test "nothing that's done at random breaks the page" {
  set_time_limit(2m)
  open_bar().run_random_steps(60)
}

test "layers and shakes are ticked only while they're right" {
  tab = open_bar()
  type_word(tab, "nag")
  expect text_of(tab, ".checks li:not(.ticked)") == "Layers in order"
  tab.press("delete")
  type_word(tab, "van")
  expect text_of(tab, ".checks li:not(.ticked)") == ""

  // The second night's fifth guest is the first who wants a drink shaken.
  later = second_night.open()
  give_up_on(later, 4)

  type_word(later, "bee")
  expect text_of(later, ".ticked").contains("Shaken")
  type_word(later, "f")
  expect not text_of(later, ".ticked").contains("Shaken")
}
