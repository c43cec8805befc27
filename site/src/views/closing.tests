// The end of a night: its bill, its buttons, and which night comes next. The rent is in
// money.tests.
import test_tabs { BrowserTab, css, wait }
import ../fixtures { Save, SavedSeat, hop, menu_of, new_game, reader, third_guest }
import ../helpers {
  are_in_view, give_up_on, levels, open_bar, serve_all, text_of, type_word, windows,
}

with test_tabs

test "a poor night is added up, and then played again with the menu kept" {
  tab = third_guest.open()
  serve_all(tab, ["cuts"])
  give_up_on(tab, 5)

  expect text_of(tab, ".speech p")
    == "Closing time! You served 3 of 8. That's your best till yet. Serve 5 to move on."
  expect text_of(tab, "dd") == "$8 | $8 | $9 | {"missed | ".repeat(5)}$25 | −$15 | $10"
  expect tab.count(css(".served")) == 3 and tab.count(css(".missed")) == 5
  tab.click("Open for night 1")
  expect text_of(tab, ".progress") == "Night 1 $0"
  type_word(tab, "fan")
  tab.press("enter")
  expect text_of(tab, "dl div") == "3 measures $3 | Nothing spilled $2 | Paid $5"
  expect text_of(tab, ".menu li") == "CUTS | EAR | FAN"
}

test "following the hints satisfies every guest, and with the rent earns a night with less" {
  set_time_limit(2m)
  tab = Save { ..new_game, safe: 15 }.open()
  for _ in 0..8 {
    while tab.is_enabled("Hint $2") { tab.click("Hint $2") }
    serve_all(tab, [text_of(tab, ".hinted").lower_ascii()])
  }

  expect text_of(tab, ".speech p").starts_with("Closing time! You served 8 of 8.")
  tab.click("Open for night 2")
  expect levels(tab) == [16; 6]
  expect text_of(tab, ".speech p").contains(" two parts lime to one part soda, with cherry on top")
}

test "a later night that's played again keeps the menu and the best till" {
  set_time_limit(2m)
  (number, stock) = each((3, 14), (5, 10))
  tab = Save { night: number, seat: :waiting(reader) }.open()
  give_up_on(tab, 8)
  tab.click("Open for night {number}")
  expect text_of(tab, ".progress") == "Night {number} $0" and levels(tab) == [stock; 6]
  expect text_of(tab, ".menu li") == "JULEP"
  give_up_on(tab, 8)
  expect text_of(tab, ".speech p").contains("Your best till is $45.")
}

test "with the deed the old landlady closes up, and there's no rent to hold back the next night" {
  tab = Save { night: 6, paid: [5, 5, 5, 5, 5], missed: 2, safe: 3, owned: ["deed"] }.open()
  tab.click("Give up")
  expect text_of(tab, "dl div") == "HOP not poured | Paid $0"
  tab.click("Close up")
  expect text_of(tab, ".speech h2") == "Your old landlady"
  expect text_of(tab, ".accounts div") == "Left in the safe $3"
  expect text_of(tab, ".controls .primary") == "Open for night 7"
}

test "on a phone the closing bill's buttons are in view, however far the page was scrolled" {
  (width, height, scroll) = each((390, 800, 400), (390, 800, 2000), (360, 640, 110))
  seat = SavedSeat.turned_down(hop)
  tab = Save { night: 5, paid: [5, 5, 5, 5], missed: 4, seat, menu: menu_of(120) }.open()
  tab.resize(width, height)
  tab.scroll_by(css(".paper"), 0, F64(scroll))
  wait(1s)
  tab.press("enter")
  wait(1s)
  expect text_of(tab, ".controls button") == "Open for night 5 | Shop"
  expect are_in_view(tab, ".controls button", F64(height))
  expect tab.bounding_box(css(".menu li:last-child")).overlaps(tab.bounding_box(css(".menu")))
  tab.tap("Shop")
  expect tab.is_visible("Back to the bar")
}

test "in a short window both closing buttons are in view, and each works" {
  set_time_limit(3m)
  (width, height) = each((800, 390), (844, 390), (667, 375), (1280, 600), (390, 800))
  tab = open_bar()
  tab.resize(width, height)
  serve_all(tab, ["fan"])
  give_up_on(tab, 6)
  tab.click("Give up")
  tab.click("Close up")
  wait(1s)
  expect text_of(tab, ".controls button") == "Open for night 1 | Shop"
  expect are_in_view(tab, ".controls button", F64(height))
  tab.click("Shop")
  wait(1s)
  tab.click("Back to the bar")
  wait(1s)
  tab.click("Open for night 1")
  expect text_of(tab, ".progress") == "Night 1 $0"
}

// Turns the wheel, after which the closing buttons have to be in view.
fn scroll_closed_bar(tab: BrowserTab, distance: F64, height: F64) {
  tab.scroll_by(css(".controls"), 0, distance)
  expect are_in_view(tab, ".controls button", height)
}

test "in any window the closing buttons stay in view, and the whole bill can be read clear of them" {
  set_time_limit(6m)
  save = Save { night: 5, paid: [5, 5, 5, 5], missed: 3, menu: menu_of(60), safe: 0 }
  tab = save.open()
  give_up_on(tab, 1)
  for (width, height) in windows {
    tab.resize(width, height)
    expect are_in_view(tab, ".controls button", F64(height))
    scroll_closed_bar(tab, -5000, F64(height))

    // The lines between these two pass through the same gap.
    for line in [".paper dl:first-child > :first-child", ".accounts > :last-child"] {
      box = tab.bounding_box(css(line))
      hidden = box.y + box.height - tab.bounding_box(css(".controls")).y
      if hidden > 0.0 { scroll_closed_bar(tab, hidden + 1.0, F64(height)) }
      shown = tab.bounding_box(css(line))
      expect are_in_view(tab, line, F64(height))
      expect not tab.bounding_boxes(css("header, .controls")).any(it => it.overlaps(shown))
    }

    scroll_closed_bar(tab, 5000, F64(height))
  }
}
