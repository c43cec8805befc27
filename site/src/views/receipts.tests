import test_tabs { css }
import ../fixtures { Save, new_game, third_guest }
import ../helpers { give_up_on, levels, open_bar, serve_all, text_of, type_word }

with test_tabs

test "a satisfied guest pays, and adds the word to the menu" {
  tab = open_bar()
  expect text_of(tab, ".menu h2") == "Menu 0 drinks"
  serve_all(tab, ["fan"])
  type_word(tab, "erased")
  tab.press("enter")
  expect text_of(tab, "dl div")
    == "6 measures $6 | New to the menu $3 | Nothing spilled $2 | Paid $11"
  expect text_of(tab, ".progress") == "Night 1 $19"
  expect text_of(tab, ".menu li") == "ERASED | FAN"
  expect tab.count(css(".menu .tumbler span")) == 6
}

test "a dumped glass and a hint come off the bill" {
  tab = open_bar()
  type_word(tab, "q")
  tab.press("delete")
  tab.click("Hint $2")
  type_word(tab, "can")
  tab.press("enter")
  expect text_of(tab, "dl div") == "3 measures $3 | New to the menu $3 | 1 hint −$2 | Paid $4"
}

test "a poor night is added up, and then played again with the menu kept" {
  tab = third_guest.open()
  serve_all(tab, ["cuts"])
  give_up_on(tab, 5)

  expect text_of(tab, ".speech p")
    == "Closing time! You served 3 of 8. That's your best till yet. Serve 5 to move on."
  expect text_of(tab, "dd") == "$8 | $8 | $9 | {"missed | ".repeat(5)}$25 | −$15 | $10"
  expect tab.count(css(".served")) == 3 and tab.count(css(".missed")) == 5
  tab.click("Open for night 1")
  expect text_of(tab, ".progress") == "Night 1 $0"
  type_word(tab, "fan")
  tab.press("enter")
  expect text_of(tab, "dl div") == "3 measures $3 | Nothing spilled $2 | Paid $5"
  expect text_of(tab, ".menu li") == "CUTS | EAR | FAN"
}

test "following the hints satisfies every guest, and with the rent earns a night with less" {
  set_time_limit(2m)
  tab = Save { ..new_game, safe: 15 }.open()
  for _ in 0..8 {
    while tab.is_enabled("Hint $2") { tab.click("Hint $2") }
    serve_all(tab, [text_of(tab, ".hinted").lower_ascii()])
  }

  expect text_of(tab, ".speech p").starts_with("Closing time! You served 8 of 8.")
  tab.click("Open for night 2")
  expect levels(tab) == [16; 6]
  expect text_of(tab, ".speech p").contains(" two parts lime to one part soda, with cherry on top")
}

test "a menu's glass shows its layers to scale, from the bottom up" {
  tab = open_bar()
  serve_all(tab, ["fan", "era"])
  [mango, cherry] =
    tab.bounding_boxes(css(".menu li:first-child .tumbler span")) else panic("ERA has two layers")
  expect mango.y > cherry.y and mango.height.is_near(2.0 * cherry.height, 0.1)
}
