// A press that's thought better of.
import test_tabs { css }
import ../helpers { open_bar, text_of, type_word }

with test_tabs

test "after a press that slides off a button, Enter still serves" {
  tab = open_bar()
  type_word(tab, "fan")
  tab.drag(each("Give up", "Dump", "Hint $2", "Help"), css(".speech"))
  tab.press("enter")
  expect text_of(tab, "dl div")
    == "3 measures $3 | New to the menu $3 | Nothing spilled $2 | Paid $8"
}

test "a button that's reached by Tab takes its own Enter" {
  tab = open_bar()
  type_word(tab, "fan")
  for _ in 0..6 { tab.press("tab") }
  expect tab.is_focused("Give up")
  tab.press("enter")
  expect text_of(tab, ".speech p") == "What a pity. CAM would have done nicely."
}
