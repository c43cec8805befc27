// Playing by touch, with the order, the glass and the keys on a small screen together.
import test_tabs { css, wait }
import ../fixtures { Save, tinkered }
import ../helpers { Drawn, are_in_view, give_up_on, open_bar, tap_drawn, text_of }

with test_tabs

test "on a phone a slip is spooned out by touch, and nothing needs a scroll up to the closing bill" {
  set_time_limit(2m)
  tab = open_bar()
  tab.resize(390, 800)
  for key in [Drawn.f, :a, :b, :spoon, :n, :return_key] {
    expect are_in_view(tab, ".speech, .ticket, canvas", 800)
    tap_drawn(tab, key)
  }

  expect text_of(tab, "dl div:last-child") == "Paid $6"
  tab.tap("Next guest")
  give_up_on(tab, 6)
  tab.click("Give up")
  wait(1s)
  tab.tap("Close up")
  expect text_of(tab, ".controls button") == "Open for night 1 | Shop"
  expect are_in_view(tab, "header, .speech, .paper, .controls button", 800)
}

test "on a phone the order, the glass and the keys stay in view together while a top-up is bought" {
  // The shorter screens have to be scrolled past the header.
  (width, height, scroll) = each((390, 844, 0), (360, 740, 0), (390, 664, 110), (360, 640, 110))
  tab = Save { night: 12, paid: [13, 13, 13], seat: :waiting(tinkered), safe: 1234 }.open()
  tab.resize(width, height)
  tab.scroll_by(css(".ticket"), 0, F64(scroll))
  wait(1s)
  tab.tap("Top up lime: 4 measures for $5")
  expect text_of(tab, ".money") == "Safe $1229 Rent $35"
  for box in tab.bounding_boxes(css(".ticket, canvas")) {
    expect box.y >= 0.0 and box.y + box.height <= F64(height)
  }

  expect not tab.overflows_horizontally(css("html, header, .progress"))
}
