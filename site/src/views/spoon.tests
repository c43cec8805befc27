// What Backspace does to the glass, the bottles and the bill.
import test_tabs { BrowserTab }
import ../fixtures { Save, SavedOrder, explored, hop, second_night }
import ../helpers { give_up_on, glass, levels, open_bar, text_of, type_word, whole_game }

with test_tabs

// Serves the glass, and returns the lines of the bill.
fn bill(tab: BrowserTab) -> Text {
  tab.press("enter")
  text_of(tab, "dl div")
}

const spilled_fan = "3 measures $3 | New to the menu $3 | Paid $6"

test "Backspace takes one letter, and costs only that guest the clean pour" {
  tab = open_bar()
  type_word(tab, "fab")
  tab.press("backspace")
  expect glass(tab) == "The glass holds FA: 1 lime, then 1 cherry"
  expect levels(tab) == [19, 20, 19, 19, 20, 20] and text_of(tab, ".remark") == ""
  type_word(tab, "n")
  expect bill(tab) == spilled_fan and levels(tab) == [19, 20, 19, 19, 19, 20]
  tab.press("enter")
  type_word(tab, "ear")
  expect bill(tab).ends_with("Paid $8") and text_of(tab, ".money") == "Safe $14 Rent $15"
}

test "two spoonfuls outlast a reload, lose the clean pour once, and don't cost the tip" {
  has_gramophone = each(false, true)
  tab = Save { ..second_night, owned: if has_gramophone { ["gramophone"] } else { [] } }.open()
  type_word(tab, "cutex")
  tab.press("backspace")
  tab.press("backspace")
  for _ in 0..2 {
    expect glass(tab) == "The glass holds CUT: 1 lime, then 1 soda, then 1 lime"
    expect levels(tab) == [16, 14, 14, 15, 16, 16]
    tab.reload()
  }

  type_word(tab, "s")
  expect bill(tab)
    == "4 measures $4 | New to the menu $3 | "
      + if has_gramophone { "Tip $2 | Paid $9" } else { "Paid $7" }
}

test "the spoon makes room in a full glass" {
  tab = Save { night: 5, levels: [10; 6], seat: :waiting(explored) }.open()
  type_word(tab, "explores")
  tab.press("backspace")
  type_word(tab, "d")
  expect bill(tab) == "8 measures $8 | New to the menu $3 | Paid $11"
  expect levels(tab) == [9, 5, 10, 10, 10, 7]
}

test "the ticks follow what's left in the glass" {
  tab = open_bar()
  type_word(tab, "fan")
  expect text_of(tab, ".checks li:not(.ticked)") == ""
  tab.press("backspace")
  expect text_of(tab, ".ticked") == "Nothing else"
  type_word(tab, "n")
  expect text_of(tab, ".checks li:not(.ticked)") == ""
  expect bill(tab) == spilled_fan and levels(tab) == [19, 20, 19, 20, 18, 20]
}

// Presses Backspace where it should do nothing, and returns the reason that the page gives.
fn spoon_in_vain(tab: BrowserTab) -> Text {
  before = whole_game(tab)
  tab.press("backspace")
  expect whole_game(tab) == before
  text_of(tab, ".remark")
}

test "with an empty glass or nobody waiting, the spoon costs nothing, and the page says why" {
  nobody = "Nobody is waiting for a drink. Press Enter to go on."
  tab = open_bar()
  expect spoon_in_vain(tab) == "The glass is empty, so there's nothing for the spoon to take."
  type_word(tab, "fan")
  expect bill(tab).ends_with("Paid $8")
  expect spoon_in_vain(tab) == nobody and glass(tab).starts_with("The glass holds FAN:")
  tab.press("enter")
  give_up_on(tab, 6)
  tab.click("Give up")
  expect spoon_in_vain(tab) == nobody
  tab.click("Close up")
  expect spoon_in_vain(tab) == nobody
}

test "a held Backspace takes one letter, and Delete dumps the rest" {
  tab = open_bar()
  type_word(tab, "fab")
  tab.key_down("backspace")
  for _ in 0..3 { tab.key_repeat("backspace") }
  tab.key_up("backspace")
  expect glass(tab).starts_with("The glass holds FA:")
  tab.press("delete")
  expect glass(tab) == "The glass is empty"
  type_word(tab, "fan")
  expect bill(tab) == spilled_fan and levels(tab) == [18, 20, 18, 19, 19, 20]
}

test "the spoon takes what lies on a blend, and then the page points to Delete" {
  tab = open_bar()
  type_word(tab, "trees")
  tab.press("backspace")
  expect glass(tab) == "The glass holds TREE: 4 shaken"
  expect spoon_in_vain(tab)
    == "The spoon can't take back what's been shaken. Dump it (Delete) to start over."
  tab.press("enter")
  expect text_of(tab, ".remark")
    == "There's mango in it, which wasn't ordered. Dump it (Delete) to start over."
}

test "spooning out the last measure brings a new order if it wasted what the old one needed" {
  tab = Save {
    night: 2,
    levels: [9, 9, 9, 9, 9, 1],
    seat: :waiting(SavedOrder { ..hop, answer: "sob" }),
  }.open()

  type_word(tab, "so")
  tab.press("backspace")
  expect text_of(tab, ".parts").contains("cream") and text_of(tab, ".remark") == ""
  tab.press("backspace")
  expect text_of(tab, ".remark") == "There's too little left for that order, so here's a new one."
  expect not text_of(tab, ".parts").contains("cream")
}

test "spooning out the last measure forgives hints whose word is lost" {
  tab = Save { night: 2, levels: [9, 9, 9, 1, 9, 9] }.open()
  tab.click("Hint $2")
  type_word(tab, "u")
  tab.press("backspace")
  expect text_of(tab, ".remark") == "The hinted word can't be poured now, so those hints are free."
  type_word(tab, "top")
  expect bill(tab) == "3 measures $3 | New to the menu $3 | Paid $6"
}

test "a night that the spoon ends early takes its rent" {
  tab = Save { night: 3, levels: [0, 0, 0, 1, 0, 2], safe: 40 }.open()
  type_word(tab, "ho")
  tab.press("backspace")
  tab.press("backspace")
  expect text_of(tab, ".speech p").starts_with("We've run dry!")
  expect text_of(tab, ".accounts div") == "Rent −$25 | Left in the safe $15"
}

test "two tabs spoon from one glass" {
  (tab, other) = (open_bar(), open_bar())
  type_word(tab, "fabs")
  other.press("backspace")
  tab.press("backspace")
  type_word(other, "n")
  expect bill(tab) == spilled_fan
}
