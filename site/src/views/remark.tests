// When a remark ends, and where it lies on the page. Those on hints and on damaged saves are tested
// with their subjects.
import test_tabs { BrowserTab, css, wait }
import ../fixtures { Save, bee, cuts_game }
import ../helpers {
  buy_cellar, give_up_on, glass, in_safe, levels, open_bar, serve_all, tag, text_of, type_word,
  windows,
}

with test_tabs

test "a jam's remark outlasts the help, the sound's switch and a hint, but not the spoon" {
  tab = open_bar()
  type_word(tab, "fantastic")
  expect glass(tab).starts_with("The glass holds FANTASTI:")
  jam = "The glass is full. Serve it or dump it."
  expect text_of(tab, ".remark") == jam
  for button in ["Help", "Back to the bar", "Turn sound off", "Hint $2"] {
    tab.click(button)
    expect text_of(tab, ".remark") == jam
  }

  expect text_of(tab, ".hinted") == "C__"
  tab.press("backspace")
  expect text_of(tab, ".remark") == "" and glass(tab).starts_with("The glass holds FANTAST:")
}

test "Delete at an empty glass leaves a remark there, and is no spill" {
  tab = open_bar()
  for key in ["enter", "delete"] {
    tab.press(key)
    expect text_of(tab, ".remark") == "The glass is empty. Type a word to pour."
  }

  type_word(tab, "fan")
  expect text_of(tab, ".remark") == ""
  tab.press("enter")
  expect text_of(tab, "dl div")
    == "3 measures $3 | New to the menu $3 | Nothing spilled $2 | Paid $8"
}

test "a purchase that the shop refuses ends the remark, and leaves none of its own" {
  tab = open_bar()
  serve_all(tab, ["fan"])
  give_up_on(tab, 7)
  type_word(tab, "a")
  expect text_of(tab, ".remark") == "Nobody is waiting for a drink. Press Enter to go on."
  tab.click("Shop")
  wait(1s)
  tab.click(buy_cellar)
  expect text_of(tab, ".refused") == "Not sold. You need $52 more in the safe."
  tab.click("Back to the bar")
  expect text_of(tab, ".remark") == ""
}

// Puts a finger on a point of the window, whatever is there.
fn tap_at(tab: BrowserTab, x: F64, y: F64) {
  page = tab.bounding_box(css("main"))
  tab.finger_down(css("main"), x - page.x, y - page.y)
  tab.finger_up()
  wait(600ms)
}

test "a tap on a remark buys nothing, and a finger can still top up" {
  set_time_limit(2m)
  tab = cuts_game.open()
  tab.resize(each(360, 390), 800)
  type_word(tab, "cute")
  tab.press("enter")
  wait(1s)

  // The foot of the remark is what's nearest to the tags.
  remark = tab.bounding_box(css(".remark"))
  for box in tab.bounding_boxes(css(".top-ups button")) {
    tap_at(tab, box.x + box.width / 2.0, remark.y + remark.height - 1.0)
    expect levels(tab) == [10, 9, 8, 9, 10, 10] and in_safe(tab) == "$25"
  }

  expect text_of(tab, ".remark").starts_with("There's mango in it")
  tab.tap(tag("lime"))
  expect levels(tab) == [10, 9, 12, 9, 10, 10] and in_safe(tab) == "$20"
  expect glass(tab).starts_with("The glass holds CUTE:")
}

test "in any window, the longest remark can be read, hides no button, and sells nothing" {
  set_time_limit(4m)
  tab = Save { night: 2, seat: :waiting(bee), safe: 25 }.open()
  type_word(tab, "due")
  tab.press("enter")
  expect text_of(tab, ".remark").starts_with("It isn't all shaken.")
  for (width, height) in windows {
    tab.resize(width, height)
    wait(250ms)
    remark = tab.bounding_box(css(".remark"))
    expect remark.y >= tab.bounding_box(css("main")).y
    expect not tab.bounding_boxes(css("button")).any(button => button.overlaps(remark))

    lime = tab.bounding_box(tag("lime"))
    tab.finger_down(css(".remark"), lime.x + lime.width / 2.0 - remark.x, remark.height - 1.0)
    tab.finger_up()
    wait(500ms)
    expect in_safe(tab) == "$25"
  }
}
