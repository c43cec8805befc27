// What the ticket says of an order, and when it's ticked off.
import test_tabs
import ../fixtures { second_night }
import ../helpers { give_up_on, open_bar, text_of, type_word }

with test_tabs

test "the first guest is satisfied by the word that the ticket suggests" {
  tab = open_bar()
  expect text_of(tab, ".speech p")
    == "Good evening. I'll have equal parts lime, cherry and violet, layered in that order."
  expect text_of(tab, ".advice").contains("type FAN, then press Enter")
  type_word(tab, "fan")
  tab.press("enter")
  expect text_of(tab, ".speech p") == "The FAN! Devilishly good. It's going on the menu."
}

test "the ticket lists each part's keys, and is ticked off as the glass fills" {
  tab = second_night.open()
  expect text_of(tab, ".speech p").contains(" two parts lime to one part soda, with cherry on top")
  expect text_of(tab, ".parts li").replace(" ", "") == "2limeCFGTVY|1sodaBHJU|topcherryAQSWZ"
  expect text_of(tab, ".ticked") == ""
  type_word(tab, "cu")
  expect text_of(tab, ".ticked") == "Nothing else"
  type_word(tab, "t")
  expect text_of(tab, ".ticked") == "Exactly 2 : 1 | Nothing else | A listed word"
  type_word(tab, "z")
  expect text_of(tab, ".ticked") == "Exactly 2 : 1 | Nothing else | Top is cherry"
}

test "layers and shakes are ticked only while they're right" {
  tab = open_bar()
  type_word(tab, "nag")
  expect text_of(tab, ".checks li:not(.ticked)") == "Layers in order"
  tab.press("delete")
  type_word(tab, "van")
  expect text_of(tab, ".checks li:not(.ticked)") == ""

  // The second night's fifth guest is the first who wants a drink shaken.
  later = second_night.open()
  give_up_on(later, 4)

  type_word(later, "bee")
  expect text_of(later, ".ticked").contains("Shaken")
  type_word(later, "f")
  expect not text_of(later, ".ticked").contains("Shaken")
}
