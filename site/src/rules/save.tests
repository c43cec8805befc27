// Reading a save, whether it's whole, older or damaged.
import ../fixtures { Save, hopx, new_game }
import ./plumbing { letters_of }

test "a saved bar reads back as it was" {
  var bar = Bar()
  bar.play_night(3)
  bar.open_again(1)
  for letter in letters_of("fizzy") { bar.night.press(letter) }
  expect json.try_decode<Bar>(json.encode(bar)) == bar
  expect Bar.read(json.encode(bar)) == bar and loss_in(json.encode(bar)) is none
}

test "a new game is the one that the tests write by hand" { expect opened(new_game) == Bar() }

test "a save with no best till and no safe opens whole, with what was bought" {
  saved = Save { night: 2, owned: ["gramophone"] }.text().replace(`,"best_takings":45`, "")
  expect Bar.read(saved) == opened(Save { night: 2, best_till: 0, safe: 0, owned: ["gramophone"] })
  expect loss_in(saved) is none
}

test "an older game that was saved at a bill has that bill in its safe, once" {
  var bar = Bar()
  for move in [Move.press('f'), :press('a'), :press('n'), :serve] { bar.play(move) }
  older = json.encode(bar).replace(`,"has_tip":false`, "").replace(`,"safe":8,"owned":[]`, "")
  expect predates_safe(older) and not older.contains("tip")
  expect Bar.read(older) == bar
}

test "a save that breaks a rule is refused" {
  saved = json.encode(Bar())
  expect json.try_decode<Bar>(saved) is not none
  expect json.try_decode<Bar>(saved.replace("layered", "shaken")) is none
  expect json.try_decode<Bar>(saved.replace("20", "0")) is none
  expect loss_in(saved.replace("layered", "shaken")) == :night
  expect loss_in(saved.replace("20", "0")) == :night
}

test "a night that starts over keeps the safe, and an older game's has nothing in it" {
  save = Save { night: 4, paid: [8], seat: :waiting(hopx) }
  expect opened(Save { ..save, safe: 90 }).safe == 90
  expect opened(save).safe == 0 and loss_in(save.text()) == :night
}

test "whatever is in the safe's place, the menu and the night are kept" {
  damage = each("-1", "1.5", "1e999", "null", `"90"`, "[]", "9223372036854775807", `1,"safe":2`)
  save = Save { night: 4, paid: [8], safe: 0 }
  damaged = save.text().replace(`"safe":0`, `"safe":` + damage)
  expect Bar.read(damaged) == opened(save)
  expect opened(save).menu == ["julep"] and loss_in(damaged) == :savings
}

test "damage to one thing that was bought costs nothing else" {
  damage = each(`"celar"`, "7", "null", "\{}")
  save = Save { night: 4, paid: [8], safe: 90, owned: ["deed"] }
  damaged = save.text().replace(`"deed"`, `"deed",` + damage)
  expect Bar.read(damaged) == opened(save)
  expect opened(save).owned == [:deed] and loss_in(damaged) == :savings
}

test "a damaged safe doesn't cost what was bought, nor the other way round" {
  expect opened(Save { night: 4, safe: -1, owned: ["deed"] }).owned == [:deed]
  damaged = Save { night: 4, safe: 90, owned: ["deed"] }.text().replace(`["deed"]`, "3")
  bar = Bar.read(damaged) else panic("its menu can be read")
  expect loss_in(damaged) == :savings
  expect bar.safe == 90 and bar.menu == ["julep"] and bar.night.bottles.left(:lime) == 9
}
