// When a hint is sold, and what the page says of it.
import test_tabs { BrowserTab }
import ../fixtures { Save, cuts_game, mimicked_game }
import ../helpers { no_hint, open_bar, text_of, type_word }

with test_tabs

// Spills the last of the lime, and leaves an S in the glass.
fn lose_the_lime(tab: BrowserTab) {
  type_word(tab, "st")
  tab.press("backspace")
}

test "a hint at a word that can't be poured is refused, costs nothing and keeps the tip" {
  tab = mimicked_game.open()
  lose_the_lime(tab)
  saved = tab.stored(:local, "bar")
  tab.click("Hint $2")
  expect text_of(tab, ".hinted") == "" and text_of(tab, ".remark") == no_hint
  expect tab.stored(:local, "bar") == saved
  type_word(tab, "kinnier")
  tab.press("enter")
  expect text_of(tab, "dl div") == "8 measures $8 | New to the menu $3 | Tip $2 | Paid $13"
}

test "after a refused hint, a top-up or an empty glass is the way on" {
  tab = mimicked_game.open()
  lose_the_lime(tab)
  tab.click("Hint $2")
  expect text_of(tab, ".remark") == no_hint
  (way_on, hinted, safe) =
    each(("Top up lime: 4 measures for $5", "M_______", "$2"), ("Dump", "S_______", "$7"))
  tab.click(way_on)
  tab.click("Hint $2")
  expect text_of(tab, ".hinted") == hinted and text_of(tab, ".remark") == ""
  expect text_of(tab, ".money") == "Safe {safe} Rent $35"
}

test "a hint is sold if its word can be finished by typing on, by spooning or by dumping" {
  (lime, letters, is_sold) =
    each((2, "cut", true), (2, "cv", false), (3, "cv", true), (2, "cuu", false), (3, "cuu", true))
  tab = Save { ..cuts_game, levels: [10, 10, lime, 10, 10, 10] }.open()
  type_word(tab, letters)
  tab.click("Hint $2")
  expect text_of(tab, ".hinted") == if is_sold { "C___" } else { "" }
  expect text_of(tab, ".remark") == if is_sold { "" } else { no_hint }
}

test "a refused hint leaves the ones that were bought, and Give up still shows their word" {
  tab = mimicked_game.open()
  tab.click("Hint $2")
  lose_the_lime(tab)
  tab.click("Hint $2")
  expect text_of(tab, ".hinted") == "M_______" and text_of(tab, ".remark") == no_hint
  tab.click("Give up")
  expect text_of(tab, ".speech p") == "What a pity. MIMICKED would have done nicely."
}

test "the remark that hints are free goes as soon as another is bought" {
  tab = mimicked_game.open()
  tab.click("Hint $2")
  type_word(tab, "t")
  tab.press("delete")
  expect text_of(tab, ".remark") == "The hinted word can't be poured now, so those hints are free."
  tab.click("Hint $2")
  expect text_of(tab, ".hinted") == "S_______" and text_of(tab, ".remark") == ""
  tab.click("Hint $2")
  type_word(tab, "skinnier")
  tab.press("enter")
  expect text_of(tab, "dl div") == "8 measures $8 | New to the menu $3 | 2 hints −$4 | Paid $7"
}

test "a refusal goes when a hint is sold, even if the top-up was another tab's" {
  tab = mimicked_game.open()
  lose_the_lime(tab)
  tab.click("Hint $2")
  expect text_of(tab, ".remark") == no_hint
  saved = tab.stored(:local, "bar") else panic("a key saves the game")
  tab.store(:local, "bar", saved.replace("[9,10,0,", "[9,10,4,"), is_heard: each(true, false))
  tab.click("Hint $2")
  expect text_of(tab, ".hinted") == "M_______" and text_of(tab, ".remark") == ""
}

test "a hint leaves a remark that's still true" {
  tab = cuts_game.open()
  type_word(tab, "cute")
  tab.press("enter")
  tab.click("Hint $2")
  expect text_of(tab, ".hinted") == "C___"
  expect text_of(tab, ".remark").starts_with("There's mango in it")
}

test "hints spell out an answer, and Enter serves it instead of asking for another" {
  tab = open_bar()
  tab.click("Hint $2")
  expect text_of(tab, ".hinted") == "C__"
  tab.press("enter")
  expect text_of(tab, ".hinted") == "C__"
  tab.press_in("Hint $2", "enter")
  tab.click("Hint $2")
  expect text_of(tab, ".hinted") == "CAM" and tab.is_disabled("Hint $2")
}
