// What outlasts a reload, is shared between tabs, or is read from an older save.
import test_tabs
import ../fixtures { Save, third_guest }
import ../helpers { levels, open_bar, serve_all, text_of, type_word }

with test_tabs

test "a half-poured drink outlasts a reload, and two tabs share one glass" {
  tab = open_bar()
  type_word(tab, "f")
  tab.reload()
  other = open_bar()
  type_word(other, "a")
  type_word(tab, "n")
  other.press("enter")
  expect text_of(tab, ".speech p").starts_with("The FAN!")
}

test "the game goes on when the browser can't save it" {
  tab = open_bar()
  tab.set_storage_full(true)
  serve_all(tab, ["fan"])
  expect text_of(tab, ".speech h2") == "Miss Clover"
}

test "a save opens as it was, even if no guest would give its order now" {
  tab = third_guest.open()
  expect text_of(tab, ".speech h2") == "Professor Tawny"
  expect text_of(tab, ".speech p").contains(" two parts lime to one part soda, with cherry on top")
  expect levels(tab) == [18, 18, 19, 20, 19, 20]
  expect text_of(tab, ".menu li") == "EAR | FAN" and text_of(tab, ".remark") == ""
}

test "a game from before the safe opens as it was, with its night's takings in the safe" {
  tab = Save { night: 4, levels: [3, 4, 5, 6, 7, 8], paid: [13, 8, 6] }.open()
  expect text_of(tab, ".speech h2") == "Madame Minou"
  expect text_of(tab, ".speech p").contains(" some cream, plus anything")
  expect levels(tab) == [3, 4, 5, 6, 7, 8] and text_of(tab, ".menu li") == "JULEP"
  expect text_of(tab, ".money") == "Safe $27 Rent $30" and text_of(tab, ".remark") == ""
  serve_all(tab, ["hop"])
  tab.reload()
  expect text_of(tab, ".money") == "Safe $35 Rent $30"
}

test "a game from before the safe whose bar had closed owes nothing for that night" {
  tab = Save { night: 4, seat: :closed, paid: [5, 5, 5, 6, 6], missed: 3 }.open()
  expect text_of(tab, ".accounts div") == "Rent paid | Left in the safe $27"
  tab.press("enter")
  expect text_of(tab, ".progress, .money") == "Night 5 $0 | Safe $27 Rent $35"
}
