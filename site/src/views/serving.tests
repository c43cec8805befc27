// Which drinks a guest takes, and what the page says of the others.
import test_tabs
import ../fixtures { Save, SavedOrder, boxer, reader, tinkered }
import ../helpers { open_bar, text_of, type_word }

with test_tabs

test "a refused drink stays in the glass, and the page says why" {
  tab = open_bar()
  tab.press("enter")
  expect text_of(tab, ".remark") == "The glass is empty. Type a word to pour."
  type_word(tab, "va")
  tab.click("Serve")
  expect text_of(tab, ".remark")
    == "VA isn't in the bar's word list. Spoon out a letter (Backspace), or dump it all (Delete)."
  type_word(tab, "n")
  expect text_of(tab, ".remark") == ""
  tab.click("Serve")
  expect tab.is_visible("Next guest")
}

test "the guest, the ticket and the judge agree on a layered drink that fills the glass" {
  tab = Save { night: 5, levels: [0, 4, 1, 0, 3, 0], seat: :waiting(tinkered) }.open()
  expect text_of(tab, ".speech p")
    .contains(" one part lime, three parts violet and four parts mango, layered in that order")
  expect text_of(tab, ".parts li").replace(" ", "") == "1limeCFGTVY|3violetIKMN|4mangoDERX"
  type_word(tab, "tinkered")
  expect text_of(tab, ".ticked")
    == "Exactly 1 : 3 : 4 | Nothing else | Layers in order | A listed word"
  tab.press("enter")
  expect text_of(tab, ".menu li") == "TINKERED | JULEP"

  // That took the last drop.
  tab.press("enter")
  expect text_of(tab, ".speech p")
    == "We've run dry! You served 1 of 8. Your best till is $45. "
      + "You're $22 short of the rent, so I've taken nothing. Serve 5 and pay it to move on."
}

test "a guest who says five parts refuses four" {
  tab = Save { night: 3, levels: [14; 6], seat: :waiting(reader) }.open()
  expect text_of(tab, ".speech p").contains(" five parts mango to one part cherry")
  type_word(tab, "dread")
  tab.press("enter")
  expect text_of(tab, ".remark").starts_with("That's 4 mango to 1 cherry, but the order is 5 : 1.")
  tab.press("delete")
  type_word(tab, "reader")
  tab.press("enter")
  expect text_of(tab, ".menu li") == "READER | JULEP"
}

test "the plural of a rarer word is served and paid for" {
  tab = Save { night: 2, seat: :waiting(boxer) }.open()
  expect text_of(tab, ".speech p").contains(" three parts mango to one part soda, plus anything")
  type_word(tab, "boxers")
  tab.press("enter")
  expect text_of(tab, "dl div:last-child") == "Paid $11"
}

test "an ordinary longer word is served and paid for" {
  exceed = SavedOrder { parts: [(5, "mango"), (1, "lime")], style: "plain", answer: "exceed" }
  tab = Save { night: 2, seat: :waiting(exceed) }.open()
  expect text_of(tab, ".speech p").contains(" five parts mango to one part lime")
  type_word(tab, "feeder")
  tab.press("enter")
  expect text_of(tab, "dl div:last-child") == "Paid $11"
}
