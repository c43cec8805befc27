// Where the focus goes, which decides what Enter does.
import json
import test_tabs { css }
import ../fixtures { menu_of }
import ../helpers { open_bar, text_of, type_word }

with test_tabs

test "a button that's reached by Tab takes its own Enter" {
  tab = open_bar()
  type_word(tab, "fan")
  for _ in 0..6 { tab.press("tab") }
  expect tab.is_focused("Give up")
  tab.press("enter")
  expect text_of(tab, ".speech p") == "What a pity. CAM would have done nicely."
}

test "Enter serves from wherever Tab leads, unless that's a button" {
  set_time_limit(2m)
  tab = open_bar()
  type_word(tab, "fan")

  // A menu that's long enough to scroll can take the focus.
  menu = json.encode(menu_of(60))
  saved = tab.stored(:local, "bar") else panic("a key saves the game")
  var served_from_menu = false
  for presses in 1..=8 {
    tab.store(:local, "bar", saved.replace(`"menu":[]`, `"menu":` + menu))
    tab.reload()
    for _ in 0..presses { tab.press("tab") }
    if tab.count(css("button:focus")) > 0 { continue }
    if tab.is_focused(css(".menu")) { served_from_menu = true }
    tab.press("enter")
    expect tab.is_visible("Next guest")
  }

  expect served_from_menu
}
