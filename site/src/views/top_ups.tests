import test_tabs { BrowserTab, css, wait }
import ../fixtures { Save, SavedOrder, SavedSeat, bee, cuts, cuts_game }
import ../helpers { give_up_on, glass, in_safe, levels, tag, text_of, type_word, windows }

with test_tabs

test "a top-up with letters in the glass saves the order, and isn't a dump" {
  seat = SavedSeat.waiting(SavedOrder { ..cuts, answer: "guts" })
  tab = Save { night: 5, levels: [10, 10, 2, 10, 10, 10], seat, safe: 7 }.open()
  speech = text_of(tab, ".speech p")
  type_word(tab, "cv")
  tab.click(tag("lime"))
  expect levels(tab) == [10, 10, 4, 10, 10, 10] and in_safe(tab) == "$2"
  expect glass(tab).starts_with("The glass holds CV:")
  tab.click(tag("lime"))
  expect text_of(tab, ".remark") == "You need $3 more in the safe."
  expect levels(tab) == [10, 10, 4, 10, 10, 10] and in_safe(tab) == "$2"

  tab.press("delete")
  expect text_of(tab, ".speech p") == speech
  type_word(tab, "cuts")
  tab.press("enter")
  expect text_of(tab, "dl div") == "4 measures $4 | New to the menu $3 | Paid $7"
  expect in_safe(tab) == "$9" and levels(tab) == [9, 10, 2, 9, 10, 10]
  expect text_of(tab, ".progress") == "Night 5 $7"
}

test "a top-up can't take a bottle over 20, and a closed bar sells none" {
  tab = Save { night: 2, levels: [17, 16, 3, 9, 9, 9], missed: 7, safe: 16 }.open()
  tab.click(tag("cherry"))
  expect text_of(tab, ".remark") == "A top-up would take the cherry over 20."
    and in_safe(tab) == "$16"
  tab.click(tag("mango"))
  expect levels(tab) == [17, 20, 3, 9, 9, 9] and in_safe(tab) == "$11"
  tab.click(tag("lime"))
  expect levels(tab) == [17, 20, 7, 9, 9, 9] and in_safe(tab) == "$6"
  expect text_of(tab, ".remark") == "" and tab.count(css(".top-ups .denied")) == 2
  give_up_on(tab, 1)
  expect tab.count(css(".top-ups button")) == 0
}

test "the keyboard buys a top-up only on its button, and typing doesn't" {
  tab = Save { night: 2, safe: 50 }.open()
  type_word(tab, "h")
  tab.press_in(tag("violet"), each("enter", "space"))
  expect levels(tab) == [9, 9, 9, 8, 13, 9] and in_safe(tab) == "$45"
  for key in ["space", "enter", "4", "+"] { tab.press(key) }
  tab.focus(tag("violet"))
  type_word(tab, "op")
  tab.press("enter")
  expect text_of(tab, "dl div:last-child") == "Paid $8" and in_safe(tab) == "$53"
}

test "two tabs can't spend the same five dollars" {
  tab = Save { night: 2, safe: 9 }.open()
  spent = Save { night: 2, levels: [13, 9, 9, 9, 9, 9], safe: 4 }
  tab.store(:local, "bar", spent.text(), is_heard: false)
  tab.click(tag("cream"))
  expect text_of(tab, ".remark") == "You need $1 more in the safe."
  tab.reload()
  expect levels(tab) == [13, 9, 9, 9, 9, 9] and in_safe(tab) == "$4"
}

test "a tag says what it buys when the pointer rests on it" {
  tab = Save { night: 2 }.open()
  tab.hover(tag("lime"))
  wait(1s)
  expect tab.is_visible("Add 4 measures of lime for $5")
}

// Puts a finger on a point of the window, whatever is there.
fn tap_at(tab: BrowserTab, x: F64, y: F64) {
  page = tab.bounding_box(css("main"))
  tab.finger_down(css("main"), x - page.x, y - page.y)
  tab.finger_up()
  wait(600ms)
}

test "a tap on a remark buys nothing, and a finger can still top up" {
  set_time_limit(2m)
  tab = cuts_game.open()
  tab.resize(each(360, 390), 800)
  type_word(tab, "cute")
  tab.press("enter")
  wait(1s)

  // The foot of the remark is what's nearest to the tags.
  remark = tab.bounding_box(css(".remark"))
  for box in tab.bounding_boxes(css(".top-ups button")) {
    tap_at(tab, box.x + box.width / 2.0, remark.y + remark.height - 1.0)
    expect levels(tab) == [10, 9, 8, 9, 10, 10] and in_safe(tab) == "$25"
  }

  expect text_of(tab, ".remark").starts_with("There's mango in it")
  tab.tap(tag("lime"))
  expect levels(tab) == [10, 9, 12, 9, 10, 10] and in_safe(tab) == "$20"
  expect glass(tab).starts_with("The glass holds CUTE:")
}

test "in any window, the longest remark can be read, hides no button, and sells nothing" {
  set_time_limit(4m)
  tab = Save { night: 2, seat: :waiting(bee), safe: 25 }.open()
  type_word(tab, "due")
  tab.press("enter")
  expect text_of(tab, ".remark").starts_with("It isn't all shaken.")
  for (width, height) in windows {
    tab.resize(width, height)
    wait(250ms)
    remark = tab.bounding_box(css(".remark"))
    expect remark.y >= tab.bounding_box(css("main")).y
    expect not tab.bounding_boxes(css("button")).any(button => button.overlaps(remark))

    lime = tab.bounding_box(tag("lime"))
    tab.finger_down(css(".remark"), lime.x + lime.width / 2.0 - remark.x, remark.height - 1.0)
    tab.finger_up()
    wait(500ms)
    expect in_safe(tab) == "$25"
  }
}
