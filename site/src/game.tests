// What the page's keys and buttons do to a game that's under way. The proofs stop at the rules, so
// these check that the page makes the right move, and only that one.
import json
import test_tabs { BrowserTab, css, wait }
import ./fixtures { Save, SavedOrder, boxer, hop, hopx, new_game, reader, tinkered }
import ./helpers { give_up_on, glass, levels, open_bar, serve_all, text_of, type_word, whole_game }

with test_tabs

test "the guest, the ticket and the judge agree on a layered drink that fills the glass" {
  tab = Save { night: 5, levels: [0, 4, 1, 0, 3, 0], seat: :waiting(tinkered) }.open()
  expect text_of(tab, ".speech p")
    .contains(" one part lime, three parts violet and four parts mango, layered in that order")
  expect text_of(tab, ".parts li").replace(" ", "") == "1limeCFGTVY|3violetIKMN|4mangoDERX"
  type_word(tab, "tinkered")
  expect text_of(tab, ".ticked")
    == "Exactly 1 : 3 : 4 | Nothing else | Layers in order | A listed word"
  tab.press("enter")
  expect text_of(tab, ".menu li") == "TINKERED | JULEP"

  // That took the last drop.
  tab.press("enter")
  expect text_of(tab, ".speech p")
    == "We've run dry! You served 1 of 8. Your best till is $45. "
      + "You're $22 short of the rent, so I've taken nothing. Serve 5 and pay it to move on."
}

test "a guest who says five parts refuses four" {
  tab = Save { night: 3, levels: [14; 6], seat: :waiting(reader) }.open()
  expect text_of(tab, ".speech p").contains(" five parts mango to one part cherry")
  type_word(tab, "dread")
  tab.press("enter")
  expect text_of(tab, ".remark").starts_with("That's 4 mango to 1 cherry, but the order is 5 : 1.")
  tab.press("delete")
  type_word(tab, "reader")
  tab.press("enter")
  expect text_of(tab, ".menu li") == "READER | JULEP"
}

test "the plural of a rarer word is served and paid for" {
  tab = Save { night: 2, seat: :waiting(boxer) }.open()
  expect text_of(tab, ".speech p").contains(" three parts mango to one part soda, plus anything")
  type_word(tab, "boxers")
  tab.press("enter")
  expect text_of(tab, "dl div:last-child") == "Paid $11"
}

test "an ordinary longer word is served and paid for" {
  exceed = SavedOrder { parts: [(5, "mango"), (1, "lime")], style: "plain", answer: "exceed" }
  tab = Save { night: 2, seat: :waiting(exceed) }.open()
  expect text_of(tab, ".speech p").contains(" five parts mango to one part lime")
  type_word(tab, "feeder")
  tab.press("enter")
  expect text_of(tab, "dl div:last-child") == "Paid $11"
}

test "on a later night too, only a letter changes the bottles, and only a sale the menu" {
  set_time_limit(2m)
  number = each(2, 5)
  tab = Save { night: number, levels: [3, 9, 5, 6, 7, 8], seat: :waiting(reader) }.open()
  speech = text_of(tab, ".speech p")
  type_word(tab, "red")
  tab.click("Hint $2")
  tab.press("enter")
  expect levels(tab) == [3, 6, 5, 6, 7, 8]
  expect glass(tab).starts_with("The glass holds RED:")
  tab.click("Dump")
  expect levels(tab) == [3, 6, 5, 6, 7, 8]
  expect text_of(tab, ".speech p") == speech and text_of(tab, ".hinted") == "R_____"

  type_word(tab, "up")
  tab.click("Give up")
  expect glass(tab) == "The glass is empty"
  type_word(tab, "a")
  expect levels(tab) == [3, 6, 5, 5, 7, 7]
  tab.click("Next guest")
  tab.reload()
  expect levels(tab) == [3, 6, 5, 5, 7, 7]
  expect text_of(tab, ".menu li") == "JULEP" and text_of(tab, ".progress") == "Night {number} $0"
}

test "each of the 26 letters pours one measure from its own bottle" {
  tab = open_bar()
  var expected: List<Int> = [20, 20, 20, 20, 20, 20]
  for bottle, keys in ["qwasz", "erdx", "tyfgcv", "uhjb", "iknm", "opl"] {
    type_word(tab, keys)
    expected[bottle] -= keys.size
    expect levels(tab) == expected
    expect glass(tab).starts_with("The glass holds {keys.upper_ascii()}:")
    tab.press("delete")
  }
}

test "a dump that loses the hinted word keeps the order, and forgives the hint" {
  tab = Save { night: 2, levels: [9, 9, 9, 1, 9, 9] }.open()
  speech = text_of(tab, ".speech p")
  tab.click("Hint $2")
  type_word(tab, "u")
  tab.press("delete")
  expect text_of(tab, ".remark") == "The hinted word can't be poured now, so those hints are free."
  expect text_of(tab, ".speech p") == speech and speech.contains(" some cream, plus anything")
  type_word(tab, "top")
  tab.press("enter")
  expect text_of(tab, "dl div") == "3 measures $3 | New to the menu $3 | Paid $6"
}

test "a save whose answer has left the word list keeps its menu, its night and its best till" {
  tab = Save { night: 4, seat: :waiting(hopx) }.open()
  expect text_of(tab, ".menu li") == "JULEP" and text_of(tab, ".progress") == "Night 4 $0"
  expect levels(tab) == [12, 12, 12, 12, 12, 12]
  give_up_on(tab, 8)
  tab.reload()
  expect text_of(tab, ".menu li") == "JULEP"
  expect text_of(tab, ".speech p").contains("Your best till is $45.")
}

const night_lost = "Your saved night couldn't be read, so it starts over. Your menu is safe."

test "a night that starts over says so until a letter is typed, and not after a reload" {
  tab = Save { night: 4, seat: :waiting(hopx) }.open()
  wait(5s)
  expect text_of(tab, ".remark") == night_lost
  type_word(tab, "a")
  expect text_of(tab, ".remark") == ""
  tab.reload()
  expect text_of(tab, ".remark") == "" and text_of(tab, ".menu li") == "JULEP"
}

test "the remark on a lost night outlasts the help, but not a key that does nothing" {
  tab = Save { night: 4, seat: :waiting(hopx) }.open()
  for button in ["Help", "Back to the bar", "Turn sound off"] { tab.click(button) }
  expect text_of(tab, ".remark") == night_lost
  tab.press("delete")
  expect text_of(tab, ".remark") == ""
}

test "a first visit and a good save bring no remark" {
  expect text_of(open_bar(), ".remark") == ""
  expect text_of(Save { night: 4 }.open(), ".remark") == ""
}

test "an open tab says so if another's save costs it the night, and not if it costs nothing" {
  tab = Save { night: 4 }.open()
  good = tab.stored(:local, "bar") else panic("it's just been stored")
  tab.store(:local, "bar", "nonsense")
  expect text_of(tab, ".remark") == "" and levels(tab) == [9; 6]
  tab.store(:local, "bar", good.replace("hop", "hopx"))
  expect text_of(tab, ".remark") == night_lost and levels(tab) == [12; 6]
  tab.store(:local, "bar", good)
  expect text_of(tab, ".remark") == "" and levels(tab) == [9; 6]
}

// The first night, saved with its second guest waiting, satisfied and turned down.
fn saves_of_a_night(tab: BrowserTab) -> List<Text> {
  serve_all(tab, ["fan"])
  type_word(tab, "ear")
  waiting = tab.stored(:local, "bar") else panic("a key saves the game")
  tab.press("enter")
  satisfied = tab.stored(:local, "bar") else panic("a key saves the game")
  tab.store(:local, "bar", waiting)
  tab.click("Give up")
  [waiting, satisfied, tab.stored(:local, "bar") else panic("a button saves the game")]
}

// The save with a letter put before each name or word of its night, one at a time.
fn misspelled(saved: Str) -> List<Text> {
  (tonight, some(rest)) = saved.cut_text(`"menu"`) else panic("the menu comes after the night")
  pieces = tonight.split('"').list()
  var saves = List<Text>()
  for at in 1..pieces.size by 2 {
    saves.push(pieces[..at].join(`"`) + `"x` + pieces[at..].join(`"`) + `"menu"` + rest)
  }

  saves
}

test "whatever part of a saved night can't be read, the menu is kept" {
  set_time_limit(3m)
  tab = open_bar()
  for saved in saves_of_a_night(tab) {
    tab.store(:local, "bar", saved)
    menu = text_of(tab, ".menu li")
    expect menu.ends_with("FAN")
    for damaged in misspelled(saved) {
      // An open tab keeps what it has if it can't read a save, so it's given an empty menu first.
      tab.store(:local, "bar", new_game.text())
      tab.store(:local, "bar", damaged)
      expect text_of(tab, ".menu li") == menu
    }
  }
}

test "a saved order with no parts starts the night over" {
  tab = Save { night: 3, seat: :waiting(SavedOrder { ..hop, parts: [] }) }.open()
  expect text_of(tab, ".progress") == "Night 3 $0" and levels(tab) == [14, 14, 14, 14, 14, 14]
}

test "a saved night whose number is out of range gives way to the first" {
  tab = Save { night: each(Int.max_value(), 0) }.open()
  expect text_of(tab, ".progress") == "Night 1 $0" and text_of(tab, ".menu li") == "JULEP"
}

// The save with one of its numbers at an extreme, or one of its innermost lists emptied.
fn stretched(saved: Str) -> List<Text> {
  var saves = List<Text>()
  for from in 1..saved.size {
    (before, after) = (saved.bytes[..from], saved.bytes[from..])
    if saved[from].is_digit() and not saved[from - 1].is_digit() {
      rest = after[after.skip(0, digits)..]
      for number in [0, 1 << 56, Int.max_value(), Int.min_value()] {
        saves.push(concat([before, "{number}", rest]).utf8_lossy())
      }
    } else if saved[from - 1] == '[' and after.find(']') is some(end) {
      if not after[..end].has('[') { saves.push(concat([before, after[end..]]).utf8_lossy()) }
    }
  }

  saves
}

const digits = ascii_set("0123456789")

test "no number or empty list in a save breaks the page" {
  set_time_limit(3m)
  tab = Save { night: 3, seat: :waiting(SavedOrder { ..hop, answer: "top" }) }.open()
  by_hand = tab.stored(:local, "bar") else panic("it's just been stored")
  tab.store(:local, "bar", new_game.text())
  [_, satisfied, _] = saves_of_a_night(tab) else panic("there are three")
  for damaged in stretched(by_hand) + stretched(satisfied) {
    tab.store(:local, "bar", damaged)
    wait(250ms)
    expect tab.is_visible(css(".speech p")) and tab.is_visible(css(".progress"))
  }
}

test "the sound's switch and the help leave the game as it was" {
  tab = Save { night: 2, levels: [3, 9, 5, 6, 7, 8], seat: :waiting(reader) }.open()
  type_word(tab, "r")
  before = whole_game(tab)
  expect before.1.contains("five parts mango") and before.1.contains("JULEP | The glass holds R:")
  for button in ["Turn sound off", "Turn sound on", "Help", "Back to the bar"] {
    tab.click(button)
    expect whole_game(tab) == before
  }

  tab.reload()
  expect whole_game(tab) == before
}

test "a later night that's played again keeps the menu and the best till" {
  set_time_limit(2m)
  (number, stock) = each((3, 14), (5, 10))
  tab = Save { night: number, seat: :waiting(reader) }.open()
  give_up_on(tab, 8)
  tab.click("Open for night {number}")
  expect text_of(tab, ".progress") == "Night {number} $0" and levels(tab) == [stock; 6]
  expect text_of(tab, ".menu li") == "JULEP"
  give_up_on(tab, 8)
  expect text_of(tab, ".speech p").contains("Your best till is $45.")
}

test "nothing that's done at random takes a word off the menu or lowers the best till" {
  set_time_limit(3m)
  tab = Save { night: each(2, 4), seat: :waiting(reader) }.open()
  tab.run_random_steps(40)
  kept = json.decode<Bar>(tab.stored(:local, "bar") else panic("it's been stored"))
  expect kept.menu.first() == "julep" and kept.best_takings >= 45
}
