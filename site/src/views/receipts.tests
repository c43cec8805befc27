// A guest's bill, and the menu.
import test_tabs { css }
import ../helpers { give_up_on, in_safe, open_bar, serve_all, text_of, type_word }

with test_tabs

test "a satisfied guest pays, and adds the word to the menu" {
  tab = open_bar()
  expect text_of(tab, ".menu h2") == "Menu 0 drinks"
  serve_all(tab, ["fan"])
  type_word(tab, "erased")
  tab.press("enter")
  expect text_of(tab, "dl div")
    == "6 measures $6 | New to the menu $3 | Nothing spilled $2 | Paid $11"
  expect text_of(tab, ".progress") == "Night 1 $19"
  expect text_of(tab, ".menu li") == "ERASED | FAN"
  expect tab.count(css(".menu .tumbler span")) == 6
}

test "a dumped glass and a hint come off the bill" {
  tab = open_bar()
  type_word(tab, "q")
  tab.press("delete")
  tab.click("Hint $2")
  type_word(tab, "can")
  tab.press("enter")
  expect text_of(tab, "dl div") == "3 measures $3 | New to the menu $3 | 1 hint −$2 | Paid $4"
}

test "an old word with a spill and two hints pays the minimum, and isn't added again" {
  tab = open_bar()
  serve_all(tab, ["fan"])
  give_up_on(tab, 7)
  tab.click("Open for night 1")
  type_word(tab, "q")
  tab.press("delete")
  for _ in 0..2 { tab.click("Hint $2") }
  type_word(tab, "fan")
  tab.press("enter")
  expect text_of(tab, "dl div") == "3 measures $3 | 2 hints −$4 | Paid (the minimum) $1"
  expect text_of(tab, ".speech p") == "The FAN! Devilishly good. An old favorite."
  expect in_safe(tab) == "$9" and text_of(tab, ".menu li") == "FAN"
}

test "a menu's glass shows its layers to scale, from the bottom up" {
  tab = open_bar()
  serve_all(tab, ["fan", "era"])
  [mango, cherry] =
    tab.bounding_boxes(css(".menu li:first-child .tumbler span")) else panic("ERA has two layers")
  expect mango.y > cherry.y and mango.height.is_near(2.0 * cherry.height, 0.1)
}
