// The safe and the rent, as the page shows them.
import test_tabs
import ../helpers { Save, levels, open_bar, serve_all, some_cream, text_of, type_word, waiting_for }

with test_tabs

test "each bill goes into the safe once, as it's paid" {
  tab = open_bar()
  expect text_of(tab, ".money b") == "$0"
  type_word(tab, "can")
  tab.double_click("Serve")
  expect text_of(tab, ".money b") == "$8"
  tab.reload()
  tab.press("enter")
  serve_all(tab, ["ear"])
  expect text_of(tab, ".progress b, .money b") == "$16 | $16"
}

test "a game from before the safe opens as it was, with its night's takings in the safe" {
  tab = Save { night: 4, levels: [3, 4, 5, 6, 7, 8], paid: [13, 8, 6] }.open()
  expect text_of(tab, ".speech h2") == "Madame Minou"
  expect text_of(tab, ".speech p").contains(" some cream, plus anything")
  expect levels(tab) == [3, 4, 5, 6, 7, 8] and text_of(tab, ".menu li") == "JULEP"
  expect text_of(tab, ".money b") == "$27" and text_of(tab, ".remark") == ""
  serve_all(tab, ["hop"])
  tab.reload()
  expect text_of(tab, ".money b") == "$35"
}

test "a damaged safe costs neither the menu nor the night, and the page says so" {
  tab = Save { night: 4, paid: [8], savings: `"safe":-3` }.open()
  expect text_of(tab, ".remark")
    == "Some of your savings couldn't be read, and are lost. Your menu is safe."
  expect text_of(tab, ".progress b, .money b") == "$8 | $0" and text_of(tab, ".menu li") == "JULEP"
  tab.store(
    :local,
    "bar",
    Save { night: 4, seat: waiting_for(some_cream, "hopx"), savings: `"safe":-3` }.text(),
  )
  expect text_of(tab, ".remark")
    .starts_with("Your saved night starts over, and some savings are lost")
}
