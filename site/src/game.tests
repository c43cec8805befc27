// What the page's keys and buttons do to a game that's under way. The proofs stop at the rules, so
// these check that the page makes the right move, and only that one.
import json
import test_tabs
import ./fixtures { Save, SavedOrder, boxer, reader, tinkered }
import ./helpers { glass, levels, open_bar, text_of, type_word, whole_game }

with test_tabs

test "the guest, the ticket and the judge agree on a layered drink that fills the glass" {
  tab = Save { night: 5, levels: [0, 4, 1, 0, 3, 0], seat: :waiting(tinkered) }.open()
  expect text_of(tab, ".speech p")
    .contains(" one part lime, three parts violet and four parts mango, layered in that order")
  expect text_of(tab, ".parts li").replace(" ", "") == "1limeCFGTVY|3violetIKMN|4mangoDERX"
  type_word(tab, "tinkered")
  expect text_of(tab, ".ticked")
    == "Exactly 1 : 3 : 4 | Nothing else | Layers in order | A listed word"
  tab.press("enter")
  expect text_of(tab, ".menu li") == "TINKERED | JULEP"

  // That took the last drop.
  tab.press("enter")
  expect text_of(tab, ".speech p")
    == "We've run dry! You served 1 of 8. Your best till is $45. "
      + "You're $22 short of the rent, so I've taken nothing. Serve 5 and pay it to move on."
}

test "a guest who says five parts refuses four" {
  tab = Save { night: 3, levels: [14; 6], seat: :waiting(reader) }.open()
  expect text_of(tab, ".speech p").contains(" five parts mango to one part cherry")
  type_word(tab, "dread")
  tab.press("enter")
  expect text_of(tab, ".remark").starts_with("That's 4 mango to 1 cherry, but the order is 5 : 1.")
  tab.press("delete")
  type_word(tab, "reader")
  tab.press("enter")
  expect text_of(tab, ".menu li") == "READER | JULEP"
}

test "the plural of a rarer word is served and paid for" {
  tab = Save { night: 2, seat: :waiting(boxer) }.open()
  expect text_of(tab, ".speech p").contains(" three parts mango to one part soda, plus anything")
  type_word(tab, "boxers")
  tab.press("enter")
  expect text_of(tab, "dl div:last-child") == "Paid $11"
}

test "an ordinary longer word is served and paid for" {
  exceed = SavedOrder { parts: [(5, "mango"), (1, "lime")], style: "plain", answer: "exceed" }
  tab = Save { night: 2, seat: :waiting(exceed) }.open()
  expect text_of(tab, ".speech p").contains(" five parts mango to one part lime")
  type_word(tab, "feeder")
  tab.press("enter")
  expect text_of(tab, "dl div:last-child") == "Paid $11"
}

test "on a later night too, only a letter changes the bottles, and only a sale the menu" {
  set_time_limit(2m)
  number = each(2, 5)
  tab = Save { night: number, levels: [3, 9, 5, 6, 7, 8], seat: :waiting(reader) }.open()
  speech = text_of(tab, ".speech p")
  type_word(tab, "red")
  tab.click("Hint $2")
  tab.press("enter")
  expect levels(tab) == [3, 6, 5, 6, 7, 8]
  expect glass(tab).starts_with("The glass holds RED:")
  tab.click("Dump")
  expect levels(tab) == [3, 6, 5, 6, 7, 8]
  expect text_of(tab, ".speech p") == speech and text_of(tab, ".hinted") == "R_____"

  type_word(tab, "up")
  tab.click("Give up")
  expect glass(tab) == "The glass is empty"
  type_word(tab, "a")
  expect levels(tab) == [3, 6, 5, 5, 7, 7]
  tab.click("Next guest")
  tab.reload()
  expect levels(tab) == [3, 6, 5, 5, 7, 7]
  expect text_of(tab, ".menu li") == "JULEP" and text_of(tab, ".progress") == "Night {number} $0"
}

test "each of the 26 letters pours one measure from its own bottle" {
  tab = open_bar()
  var expected: List<Int> = [20, 20, 20, 20, 20, 20]
  for bottle, keys in ["qwasz", "erdx", "tyfgcv", "uhjb", "iknm", "opl"] {
    type_word(tab, keys)
    expected[bottle] -= keys.size
    expect levels(tab) == expected
    expect glass(tab).starts_with("The glass holds {keys.upper_ascii()}:")
    tab.press("delete")
  }
}

test "a dump that loses the hinted word keeps the order, and forgives the hint" {
  tab = Save { night: 2, levels: [9, 9, 9, 1, 9, 9] }.open()
  speech = text_of(tab, ".speech p")
  tab.click("Hint $2")
  type_word(tab, "u")
  tab.press("delete")
  expect text_of(tab, ".remark") == "The hinted word can't be poured now, so those hints are free."
  expect text_of(tab, ".speech p") == speech and speech.contains(" some cream, plus anything")
  type_word(tab, "top")
  tab.press("enter")
  expect text_of(tab, "dl div") == "3 measures $3 | New to the menu $3 | Paid $6"
}

test "the sound's switch and the help leave the game as it was" {
  tab = Save { night: 2, levels: [3, 9, 5, 6, 7, 8], seat: :waiting(reader) }.open()
  type_word(tab, "r")
  before = whole_game(tab)
  expect before.1.contains("five parts mango") and before.1.contains("JULEP | The glass holds R:")
  for button in ["Turn sound off", "Turn sound on", "Help", "Back to the bar"] {
    tab.click(button)
    expect whole_game(tab) == before
  }

  tab.reload()
  expect whole_game(tab) == before
}

test "nothing that's done at random takes a word off the menu or lowers the best till" {
  set_time_limit(3m)
  tab = Save { night: each(2, 4), seat: :waiting(reader) }.open()
  tab.run_random_steps(40)
  kept = json.decode<Bar>(tab.stored(:local, "bar") else panic("it's been stored"))
  expect kept.menu.first() == "julep" and kept.best_takings >= 45
}
