// Buying a top-up by the tag on a bottle.
import test_tabs { css, wait }
import ../fixtures { Save, SavedOrder, SavedSeat, cuts }
import ../helpers { give_up_on, glass, in_safe, levels, open_bar, spot, tag, text_of, type_word }

with test_tabs

test "a top-up with letters in the glass saves the order, and isn't a dump" {
  seat = SavedSeat.waiting(SavedOrder { ..cuts, answer: "guts" })
  tab = Save { night: 5, levels: [10, 10, 2, 10, 10, 10], seat, safe: 7 }.open()
  speech = text_of(tab, ".speech p")
  type_word(tab, "cv")
  tab.click(tag("lime"))
  expect levels(tab) == [10, 10, 4, 10, 10, 10] and in_safe(tab) == "$2"
  expect glass(tab).starts_with("The glass holds CV:")
  tab.click(tag("lime"))
  expect text_of(tab, ".remark") == "You need $3 more in the safe."
  expect levels(tab) == [10, 10, 4, 10, 10, 10] and in_safe(tab) == "$2"

  tab.press("delete")
  expect text_of(tab, ".speech p") == speech
  type_word(tab, "cuts")
  tab.press("enter")
  expect text_of(tab, "dl div") == "4 measures $4 | New to the menu $3 | Paid $7"
  expect in_safe(tab) == "$9" and levels(tab) == [9, 10, 2, 9, 10, 10]
  expect text_of(tab, ".progress") == "Night 5 $7"
}

test "a top-up can't take a bottle over 20, and a closed bar sells none" {
  tab = Save { night: 2, levels: [17, 16, 3, 9, 9, 9], missed: 7, safe: 16 }.open()
  tab.click(tag("cherry"))
  expect text_of(tab, ".remark") == "A top-up would take the cherry over 20."
    and in_safe(tab) == "$16"
  tab.click(tag("mango"))
  expect levels(tab) == [17, 20, 3, 9, 9, 9] and in_safe(tab) == "$11"
  tab.click(tag("lime"))
  expect levels(tab) == [17, 20, 7, 9, 9, 9] and in_safe(tab) == "$6"
  expect text_of(tab, ".remark") == "" and tab.count(css(".top-ups .denied")) == 2
  give_up_on(tab, 1)
  expect tab.count(css(".top-ups button")) == 0
}

test "the keyboard buys a top-up only on its button, and typing doesn't" {
  tab = Save { night: 2, safe: 50 }.open()
  type_word(tab, "h")
  tab.press_in(tag("violet"), each("enter", "space"))
  expect levels(tab) == [9, 9, 9, 8, 13, 9] and in_safe(tab) == "$45"
  for key in ["space", "enter", "4", "+"] { tab.press(key) }
  tab.focus(tag("violet"))
  type_word(tab, "op")
  tab.press("enter")
  expect text_of(tab, "dl div:last-child") == "Paid $8" and in_safe(tab) == "$53"
}

test "two tabs can't spend the same five dollars" {
  tab = Save { night: 2, safe: 9 }.open()
  spent = Save { night: 2, levels: [13, 9, 9, 9, 9, 9], safe: 4 }
  tab.store(:local, "bar", spent.text(), is_heard: false)
  tab.click(tag("cream"))
  expect text_of(tab, ".remark") == "You need $1 more in the safe."
  tab.reload()
  expect levels(tab) == [13, 9, 9, 9, 9, 9] and in_safe(tab) == "$4"
}

test "a tag says what it buys when the pointer rests on it" {
  tab = Save { night: 2 }.open()
  tab.hover(tag("lime"))
  wait(1s)
  expect tab.is_visible("Add 4 measures of lime for $5")
}

test "each tag hangs on its own bottle, on a wide screen and a narrow one" {
  tab = open_bar()
  tab.resize(each(1280, 390), 800)
  wait(1s)
  canvas = tab.bounding_box(css("canvas"))
  tags = tab.bounding_boxes(css(".top-ups button"))
  expect tags.size == 6
  for at, tag in tags {
    (x, y) = spot(tab, plan => plan.rack, F64(50 + 100 * at), 225)
    expect (tag.x + tag.width / 2.0).is_near(canvas.x + x, 1.0)
    expect (tag.y + tag.height / 2.0).is_near(canvas.y + y, 1.0)
  }
}
