// Where the focus goes, which decides what Enter does.
import json
import test_tabs { css, role, wait }
import ../fixtures { Screen, menu_of, open_at }
import ../helpers { open_bar, text_of, type_word }

with test_tabs

test "a button that's reached by Tab takes its own Enter" {
  tab = open_bar()
  type_word(tab, "fan")
  for _ in 0..6 { tab.press("tab") }
  expect tab.is_focused("Give up")
  tab.press("enter")
  expect text_of(tab, ".speech p") == "What a pity. CAM would have done nicely."
}

test "Enter serves from wherever Tab leads, unless that's a button" {
  set_time_limit(2m)
  tab = open_bar()
  type_word(tab, "fan")

  // A menu that's long enough to scroll can take the focus.
  menu = json.encode(menu_of(60))
  saved = tab.stored(:local, "bar") else panic("a key saves the game")
  var served_from_menu = false
  for presses in 1..=8 {
    tab.store(:local, "bar", saved.replace(`"menu":[]`, `"menu":` + menu))
    tab.reload()
    for _ in 0..presses { tab.press("tab") }
    if tab.count(css("button:focus")) > 0 { continue }
    if tab.is_focused(css(".menu")) { served_from_menu = true }
    tab.press("enter")
    expect tab.is_visible("Next guest")
  }

  expect served_from_menu
}

test "a button that's taken its own Enter leaves the next one to the bar" {
  tab = open_bar()
  type_word(tab, "q")
  tab.press_in("Dump", "enter")
  type_word(tab, "fan")
  tab.press_in("Hint $2", "enter")
  tab.press_in("Turn sound off", "enter")
  tab.press("enter")
  expect text_of(tab, "dl div") == "3 measures $3 | New to the menu $3 | 1 hint −$2 | Paid $4"
  expect tab.is_visible("Turn sound on")
}

// The buttons are found on the page, so this covers any that's added later.
test "a click on any button ends with the focus on the bar, once any dialog is closed" {
  set_time_limit(4m)
  tab = open_at(each(Screen.pouring, :bill, :closing))
  saved = tab.stored(:local, "bar")
  origin = tab.bounding_box(css("main"))
  for box in tab.bounding_boxes(css("main button")) {
    tab.store(:local, "bar", saved)
    wait(1s)
    tab.focus("Help")
    (x, y) = (box.x - origin.x + box.width / 2.0, box.y - origin.y + box.height / 2.0)
    tab.point_at(css("main"), x, y)
    tab.pointer_down()
    tab.pointer_up()
    if tab.is_visible(role(:dialog)) {
      expect tab.is_focused(css("dialog > h2"))
      tab.press("escape")
    }

    expect tab.is_focused(css("main"))
  }
}
