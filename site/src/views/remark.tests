// Where a remark lies on the page.
import test_tabs { BrowserTab, css, wait }
import ../fixtures { Save, bee, cuts_game }
import ../helpers { glass, in_safe, levels, tag, text_of, type_word, windows }

with test_tabs

// Puts a finger on a point of the window, whatever is there.
fn tap_at(tab: BrowserTab, x: F64, y: F64) {
  page = tab.bounding_box(css("main"))
  tab.finger_down(css("main"), x - page.x, y - page.y)
  tab.finger_up()
  wait(600ms)
}

test "a tap on a remark buys nothing, and a finger can still top up" {
  set_time_limit(2m)
  tab = cuts_game.open()
  tab.resize(each(360, 390), 800)
  type_word(tab, "cute")
  tab.press("enter")
  wait(1s)

  // The foot of the remark is what's nearest to the tags.
  remark = tab.bounding_box(css(".remark"))
  for box in tab.bounding_boxes(css(".top-ups button")) {
    tap_at(tab, box.x + box.width / 2.0, remark.y + remark.height - 1.0)
    expect levels(tab) == [10, 9, 8, 9, 10, 10] and in_safe(tab) == "$25"
  }

  expect text_of(tab, ".remark").starts_with("There's mango in it")
  tab.tap(tag("lime"))
  expect levels(tab) == [10, 9, 12, 9, 10, 10] and in_safe(tab) == "$20"
  expect glass(tab).starts_with("The glass holds CUTE:")
}

test "in any window, the longest remark can be read, hides no button, and sells nothing" {
  set_time_limit(4m)
  tab = Save { night: 2, seat: :waiting(bee), safe: 25 }.open()
  type_word(tab, "due")
  tab.press("enter")
  expect text_of(tab, ".remark").starts_with("It isn't all shaken.")
  for (width, height) in windows {
    tab.resize(width, height)
    wait(250ms)
    remark = tab.bounding_box(css(".remark"))
    expect remark.y >= tab.bounding_box(css("main")).y
    expect not tab.bounding_boxes(css("button")).any(button => button.overlaps(remark))

    lime = tab.bounding_box(tag("lime"))
    tab.finger_down(css(".remark"), lime.x + lime.width / 2.0 - remark.x, remark.height - 1.0)
    tab.finger_up()
    wait(500ms)
    expect in_safe(tab) == "$25"
  }
}
