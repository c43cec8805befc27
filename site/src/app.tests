// Random play on the whole page. The page's other tests are in views/, in a file for each subject.
import json
import test_tabs
import ./fixtures { Save, SavedSeat, hop, menu_of, reader }
import ./helpers { open_bar, picture }
import ./rules/bar { Bar }

with test_tabs

test "nothing that's done at random breaks the page" {
  set_time_limit(2m)
  open_bar().run_random_steps(60)
}

test "nothing that's done at random takes a word off the menu or lowers the best till" {
  set_time_limit(3m)
  tab = Save { night: each(2, 4), seat: :waiting(reader) }.open()
  tab.run_random_steps(40)
  kept = json.decode<Bar>(tab.stored(:local, "bar") else panic("it's been stored"))
  expect kept.menu.first() == "julep" and kept.best_takings >= 45
}

test "nothing that's done at random in a rich bar breaks the page, or loses what was bought" {
  set_time_limit(3m)
  seat = each(SavedSeat.closed, :waiting(hop))
  tab = Save { night: 2, seat, missed: 7, menu: menu_of(50), safe: 500, owned: ["cellar"] }.open()
  tab.run_random_steps(40)
  tab.reload()
  expect picture(tab).contains("The cellar is yours.")
}
