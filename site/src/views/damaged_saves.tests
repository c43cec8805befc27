// What the page does with a save that can't be read, in whole or in part.
import test_tabs { BrowserTab, css, wait }
import ../fixtures { Save, SavedOrder, hop, hopx, mimicked_game, new_game }
import ../helpers {
  give_up_on, levels, no_hint, open_bar, serve_all, tag, text_of, type_word, whole_game,
}

with test_tabs

const night_lost = "Your saved night couldn't be read, so it starts over. Your menu is safe."

test "a first visit and a good save bring no remark" {
  expect text_of(open_bar(), ".remark") == ""
  expect text_of(Save { night: 4 }.open(), ".remark") == ""
}

test "a damaged save starts a new bar, and says so" {
  set_time_limit(2m)
  tab = open_bar()
  tab.store(:local, "bar", each(`{"night": 3}`, "nonsense", ""))
  tab.reload()
  expect text_of(tab, ".progress") == "Night 1 $0"
  expect text_of(tab, ".remark") == "Your saved game couldn't be read, so this is a new one."
  serve_all(tab, ["fan"])
  expect text_of(tab, ".speech h2") == "Miss Clover"
}

test "a save whose answer has left the word list keeps its menu, its night and its best till" {
  tab = Save { night: 4, seat: :waiting(hopx) }.open()
  expect text_of(tab, ".menu li") == "JULEP" and text_of(tab, ".progress") == "Night 4 $0"
  expect levels(tab) == [12, 12, 12, 12, 12, 12]
  give_up_on(tab, 8)
  tab.reload()
  expect text_of(tab, ".menu li") == "JULEP"
  expect text_of(tab, ".speech p").contains("Your best till is $45.")
}

test "a best till that can't be read costs the whole game" {
  tab = Save { night: 4, best_till: none, safe: 250, owned: ["deed"] }.open()
  expect text_of(tab, ".remark") == "Your saved game couldn't be read, so this is a new one."
  expect text_of(tab, ".progress, .money") == "Night 1 $0 | Safe $0 Rent $15"
  expect text_of(tab, ".menu h2") == "Menu 0 drinks"
}

test "a saved order with no parts starts the night over" {
  tab = Save { night: 3, seat: :waiting(SavedOrder { ..hop, parts: [] }) }.open()
  expect text_of(tab, ".progress") == "Night 3 $0" and levels(tab) == [14, 14, 14, 14, 14, 14]
}

test "a saved night whose number is out of range gives way to the first" {
  tab = Save { night: each(Int.max_value(), 0) }.open()
  expect text_of(tab, ".progress") == "Night 1 $0" and text_of(tab, ".menu li") == "JULEP"
}

test "a night that starts over keeps the safe and the cellar" {
  tab = Save { night: 4, seat: :waiting(hopx), paid: [8], safe: 90, owned: ["cellar"] }.open()
  expect text_of(tab, ".remark").starts_with("Your saved night couldn't be read")
  expect text_of(tab, ".progress, .money") == "Night 4 $0 | Safe $90 Rent $30"
  expect levels(tab) == [14; 6]
  give_up_on(tab, 8)
  tab.reload()
  tab.press("enter")
  expect text_of(tab, ".money") == "Safe $60 Rent $30" and levels(tab) == [14; 6]
}

test "a damaged safe costs neither the menu nor the night, and the page says so" {
  tab = Save { night: 4, paid: [8], safe: -3 }.open()
  expect text_of(tab, ".remark")
    == "Some of your savings couldn't be read, and are lost. Your menu is safe."
  expect text_of(tab, ".progress b, .money b") == "$8 | $0 | $30"
    and text_of(tab, ".menu li") == "JULEP"
  tab.store(:local, "bar", Save { night: 4, seat: :waiting(hopx), safe: -3 }.text())
  expect text_of(tab, ".remark")
    .starts_with("Your saved night starts over, and some savings are lost")
}

test "a night that starts over says so until a letter is typed, and not after a reload" {
  tab = Save { night: 4, seat: :waiting(hopx) }.open()
  wait(5s)
  expect text_of(tab, ".remark") == night_lost
  type_word(tab, "a")
  expect text_of(tab, ".remark") == ""
  tab.reload()
  expect text_of(tab, ".remark") == "" and text_of(tab, ".menu li") == "JULEP"
}

test "the remark on a lost night outlasts the help, but not a key that does nothing" {
  tab = Save { night: 4, seat: :waiting(hopx) }.open()
  for button in ["Help", "Back to the bar", "Turn sound off"] { tab.click(button) }
  expect text_of(tab, ".remark") == night_lost
  tab.press("delete")
  expect text_of(tab, ".remark") == ""
}

test "a refused top-up leaves a damaged save as it was, and a hint replaces it" {
  tab = Save { night: 4, seat: :waiting(hopx), safe: 4 }.open()
  expect text_of(tab, ".remark") == night_lost
  tab.click(tag("lime"))
  expect text_of(tab, ".remark") == "You need $1 more in the safe." and levels(tab) == [12; 6]
  tab.reload()
  expect text_of(tab, ".remark") == night_lost
  tab.click("Hint $2")
  hinted = text_of(tab, ".hinted")
  expect hinted.replace("_", "").size == 1 and text_of(tab, ".remark") == night_lost
  tab.reload()
  expect text_of(tab, ".hinted") == hinted and text_of(tab, ".remark") == ""
}

test "a spoon that takes nothing leaves a damaged save as it was" {
  tab = Save { night: 4, seat: :waiting(hopx) }.open()
  before = whole_game(tab)
  tab.press("backspace")
  expect whole_game(tab) == before and text_of(tab, ".remark").starts_with("The glass is empty")
}

test "a refused hint says why, even over the remark on a damaged save" {
  tab = mimicked_game.open()
  type_word(tab, "st")
  tab.press("backspace")
  saved = tab.stored(:local, "bar") else panic("a key saves the game")
  tab.store(:local, "bar", saved.replace(`"safe":7`, `"safe":-7`))
  expect text_of(tab, ".remark").starts_with("Some of your savings couldn't be read")
  tab.click("Hint $2")
  expect text_of(tab, ".remark") == no_hint
}

test "an open tab says so if another's save costs it the night, and not if it costs nothing" {
  tab = Save { night: 4 }.open()
  good = tab.stored(:local, "bar") else panic("it's just been stored")
  tab.store(:local, "bar", "nonsense")
  expect text_of(tab, ".remark") == "" and levels(tab) == [9; 6]
  tab.store(:local, "bar", good.replace("hop", "hopx"))
  expect text_of(tab, ".remark") == night_lost and levels(tab) == [12; 6]
  tab.store(:local, "bar", good)
  expect text_of(tab, ".remark") == "" and levels(tab) == [9; 6]
}

test "damage that a move is the first to find is told ahead of that move's refusal" {
  tab = Save { night: 4 }.open()
  tab.store(:local, "bar", Save { night: 4, seat: :waiting(hopx) }.text(), is_heard: false)
  tab.press("enter")
  expect text_of(tab, ".remark") == night_lost
  tab.press("delete")
  expect text_of(tab, ".remark") == "The glass is empty. Type a word to pour."
}

// The first night, saved with its second guest waiting, satisfied and turned down.
fn saves_of_a_night(tab: BrowserTab) -> List<Text> {
  serve_all(tab, ["fan"])
  type_word(tab, "ear")
  waiting = tab.stored(:local, "bar") else panic("a key saves the game")
  tab.press("enter")
  satisfied = tab.stored(:local, "bar") else panic("a key saves the game")
  tab.store(:local, "bar", waiting)
  tab.click("Give up")
  [waiting, satisfied, tab.stored(:local, "bar") else panic("a button saves the game")]
}

// The save with a letter put before each name or word of its night, one at a time.
fn misspelled(saved: Str) -> List<Text> {
  (tonight, some(rest)) = saved.cut_text(`"menu"`) else panic("the menu comes after the night")
  pieces = tonight.split('"').list()
  var saves = List<Text>()
  for at in 1..pieces.size by 2 {
    saves.push(pieces[..at].join(`"`) + `"x` + pieces[at..].join(`"`) + `"menu"` + rest)
  }

  saves
}

test "whatever part of a saved night can't be read, the menu is kept" {
  set_time_limit(3m)
  tab = open_bar()
  for saved in saves_of_a_night(tab) {
    tab.store(:local, "bar", saved)
    menu = text_of(tab, ".menu li")
    expect menu.ends_with("FAN")
    for damaged in misspelled(saved) {
      // An open tab keeps what it has if it can't read a save, so it's given an empty menu first.
      tab.store(:local, "bar", new_game.text())
      tab.store(:local, "bar", damaged)
      expect text_of(tab, ".menu li") == menu
    }
  }
}

const digits = ascii_set("0123456789")

// The save with one of its numbers at an extreme, or one of its innermost lists emptied.
fn stretched(saved: Str) -> List<Text> {
  var saves = List<Text>()
  for from in 1..saved.size {
    (before, after) = (saved.bytes[..from], saved.bytes[from..])
    if saved[from].is_digit() and not saved[from - 1].is_digit() {
      rest = after[after.skip(0, digits)..]
      for number in [0, 1 << 56, Int.max_value(), Int.min_value()] {
        saves.push(concat([before, "{number}", rest]).utf8_lossy())
      }
    } else if saved[from - 1] == '[' and after.find(']') is some(end) {
      if not after[..end].has('[') { saves.push(concat([before, after[end..]]).utf8_lossy()) }
    }
  }

  saves
}

test "no number or empty list in a save breaks the page" {
  set_time_limit(3m)
  tab = Save { night: 3, seat: :waiting(SavedOrder { ..hop, answer: "top" }) }.open()
  by_hand = tab.stored(:local, "bar") else panic("it's just been stored")
  tab.store(:local, "bar", new_game.text())
  [_, satisfied, _] = saves_of_a_night(tab) else panic("there are three")
  for damaged in stretched(by_hand) + stretched(satisfied) {
    tab.store(:local, "bar", damaged)
    wait(250ms)
    expect tab.is_visible(css(".speech p")) and tab.is_visible(css(".progress"))
  }
}
