// The safe and the rent, as the page shows them.
import test_tabs { BrowserTab }
import ../fixtures { Save, explored }
import ../helpers { give_up_on, open_bar, serve_all, text_of, type_word }

with test_tabs

test "each bill goes into the safe once, as it's paid, and the rent comes out once" {
  tab = open_bar()
  expect text_of(tab, ".money") == "Safe $0 Rent $15"
  type_word(tab, "can")
  tab.click("Serve")
  expect text_of(tab, ".money") == "Safe $8 Rent $15"
  tab.reload()
  tab.press("enter")
  serve_all(tab, ["ear"])
  expect text_of(tab, ".progress b, .money b") == "$16 | $16 | $15"

  give_up_on(tab, 6)
  for _ in 0..2 {
    expect text_of(tab, ".progress, .money") == "Night 1 $16 | Safe $1"
    expect text_of(tab, ".accounts div") == "Rent −$15 | Left in the safe $1"
    tab.reload()
  }

  tab.press("enter")
  expect text_of(tab, ".progress, .money") == "Night 1 $0 | Safe $1 Rent $15"
  give_up_on(tab, 8)
  expect text_of(tab, ".speech p").contains("Your best till is $16. You're $14 short")
}

// Closes night 5, with five guests served.
fn close_fifth_night(safe: Int) -> BrowserTab {
  tab = Save { night: 5, paid: [5, 5, 5, 5, 5], missed: 2, safe }.open()
  give_up_on(tab, 1)
  tab
}

test "a safe that's a dollar short is left alone, and the night is played again with no debt" {
  tab = close_fifth_night(34)
  expect text_of(tab, ".speech p")
    .ends_with("You're $1 short of the rent, so I've taken nothing. Pay it to move on.")
  expect text_of(tab, ".accounts div") == "Rent of $35 not paid | Left in the safe $34"
  tab.reload()
  tab.click("Open for night 5")
  expect text_of(tab, ".progress, .money") == "Night 5 $0 | Safe $34 Rent $35"
}

test "a safe that holds just the rent is emptied, and the next night opens" {
  tab = close_fifth_night(35)
  expect text_of(tab, ".speech p") == "Closing time! You served 5 of 8. Your best till is $45."
  expect text_of(tab, ".accounts div") == "Rent −$35 | Left in the safe $0"
  tab.reload()
  tab.click("Open for night 6")
  expect text_of(tab, ".progress, .money") == "Night 6 $0 | Safe $0 Rent $35"
}

test "a night that a dump ends early takes its rent" {
  tab = Save { night: 3, levels: [0, 0, 0, 1, 0, 2], safe: 40 }.open()
  type_word(tab, "ho")
  tab.press("delete")
  expect text_of(tab, ".speech p").starts_with("We've run dry!")
  expect text_of(tab, ".accounts div") == "Rent −$25 | Left in the safe $15"
}

test "with the gramophone a guest tips, unless there's a hint on the bill" {
  save = Save { night: 2, seat: :waiting(explored), safe: 0, owned: ["gramophone"] }
  tab = save.open()
  type_word(tab, "explored")
  tab.press("enter")
  for _ in 0..2 {
    expect text_of(tab, "dl div")
      == "8 measures $8 | New to the menu $3 | Nothing spilled $2 | Tip $2 | Paid $15"
    expect text_of(tab, ".progress, .money") == "Night 2 $15 | Safe $15 Rent $20"
    tab.reload()
  }

  tab.store(:local, "bar", save.text())
  tab.click("Hint $2")
  type_word(tab, "explored")
  tab.press("enter")
  expect text_of(tab, "dl div")
    == "8 measures $8 | New to the menu $3 | Nothing spilled $2 | 1 hint −$2 | Paid $11"
}
