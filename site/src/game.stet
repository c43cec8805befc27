// The game's state, and everything that the player can do to it.
import storage
import ./remarks
import ./rules/bar { Bar, Loss, Move, loss_in }
import ./rules/night { DrinkRefusal, HintRefusal, LetterRefusal, SpoonRefusal }
import ./rules/plumbing { Ingredient, Letter, bottle_for }
import ./rules/shop { PurchaseRefusal, Ware }
import ./scene/keyboard { Key }
import ./scene/motion { Motion, Spoonful }
import ./sound { play }

const save_key = "bar"

live saved = storage.slot(save_key, Bar(), from_text: Bar.read, on.outside_change: hear_other_tab())
pub live bar = @saved.value
pub live night = @bar.night
pub live is_waiting = @night.seat is :waiting(_)

// Why the last thing that the player tried didn't work.
var reply = ""

// What couldn't be read of the save. Any key ends this, even one that does nothing else.
var loss = loss_in_save()

pub live remark: Text = if @loss is some(lost) { remarks.on_loss(lost) } else { @reply }

// Whatever has happened since, what the page says of hints is true of the ticket beside it.
tested claim if @remark == remarks.hints_forgiven { @night.hints == 0 }

tested claim if @remark == remarks.hint_refused {
  @night.seat is :waiting(wanted) and not @night.can_finish(wanted.answer)
}

pub var motion = Motion {}

fn loss_in_save() -> Loss? { loss_in(try Storage.get(:local, save_key)) }

// An open tab keeps its own game if it can read nothing of a save, so it never loses all of it.
fn hear_other_tab() {
  @reply = ""
  lost = loss_in_save()
  @loss = if lost == :game { none } else { lost }
}

pub fn tick(seconds: F64, is_still: Bool) {
  @motion.now = seconds
  @motion.is_still = is_still
}

pub fn strike(key: Key) {
  @loss = none
  @motion.struck = key
  @motion.struck_at = @motion.now
  match key {
    :letter(letter) => press(letter)
    :spoon => spoon()
    :dump => dump()
    :carriage_return => carriage_return()
  }
}

// This is the only place where the game is changed. If the move is refused, it says why.
fn make(move: Move) -> ignorable Bool {
  @saved.change(it => it.play(move)) catch failure {
    @reply = match failure {
      LetterRefusal(refusal) => remarks.on_letter(refusal)
      SpoonRefusal(refusal) => remarks.on_spoon(refusal)
      HintRefusal(_) => remarks.hint_refused
      DrinkRefusal(refusal) => remarks.on_drink(refusal, @night)
      PurchaseRefusal(refusal) => remarks.on_purchase(refusal)
    }

    play(:jam)
    return false
  }

  true
}

fn press(letter: Letter) {
  @reply = ""
  if not make(:press(letter)) { return }
  @motion.poured_at[@night.glass.size() - 1] = @motion.now
  play(:pour(bottle_for(letter)))
  if @night.glass.shaken == @night.glass.size() { play(:shake) }
}

// The return key does whatever comes next.
fn carriage_return() {
  @reply = ""
  match @night.seat {
    :waiting(_) => serve()
    :satisfied(_, _) | :turned_down(_) => call_next()
    :closed => open_again()
  }
}

fn serve() {
  if not make(:serve) { return }
  @motion.served_at = @motion.now
  play(:bell)
}

fn call_next() {
  make(:call_next(roll()))
  @motion.seated_at = @motion.now
}

fn open_again() {
  make(:open_again(roll()))
  @motion.seated_at = @motion.now
}

fn spoon() {
  before = copy @night
  if not make(:spoon(roll())) { return }
  if before.glass.letters.last() is some(letter) {
    @motion.spoonfuls[before.glass.size() - 1] = Spoonful { letter, taken_at: @motion.now }
  }

  play(:spoon)
  @reply = remarks.on_spill(before, @night)
}

fn dump() {
  if not @is_waiting or @night.glass.is_empty() { return }
  before = copy @night
  toss_glass()
  make(:dump(roll()))
  @reply = remarks.on_spill(before, @night)
}

pub fn hint() {
  // Any other remark is still true after a hint.
  if @reply == remarks.hints_forgiven { @reply = "" }

  // A remark on the save would hide the reason for a refusal.
  if not make(:hint) { @loss = none }
}

pub fn turn_down() {
  @loss = none
  @reply = ""
  toss_glass()
  make(:turn_down)
}

pub fn top_up(ingredient: Ingredient) {
  @loss = none
  @reply = ""
  if make(:top_up(ingredient)) { play(:coins) }
}

// Returns false if the shop refuses. It says why itself, since it covers the page's remark.
pub fn buy(ware: Ware) -> Bool {
  is_sold = make(:buy(ware))
  @loss = none
  @reply = ""
  if is_sold { play(:coins) }
  is_sold
}

fn toss_glass() {
  if @night.glass.is_empty() { return }
  @motion.dumped = @night.glass
  @motion.dumped_at = @motion.now
  play(:dump)
}

pub fn toggle_sound() { sound.toggle() }

fn roll() -> Int { Random.below(1 << 30) }
