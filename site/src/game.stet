// The game's state, and everything that the player can do to it.
import storage
import ./remarks { Cue, Remark }
import ./rules/bar { Bar, Loss, Move, loss_in }
import ./rules/night { DrinkRefusal, HintRefusal, LetterRefusal, SpoonRefusal }
import ./rules/plumbing { Ingredient, Letter, bottle_for }
import ./rules/shop { PurchaseRefusal, Ware }
import ./scene/keyboard { Key }
import ./scene/motion { Motion, Spoonful }
import ./sound { play }

const save_key = "bar"

live saved = storage.slot(save_key, Bar(), from_text: Bar.read, on.outside_change: hear_other_tab())
pub live bar = @saved.value
pub live night = @bar.night
pub live is_waiting = @night.seat is :waiting(_)

// The remarks that haven't ended, of which the page shows the first. There's a second only if a
// move finds that another tab has damaged the save, and then has a remark of its own.
var standing = remarks_on_arrival()

pub live remark: Text = @standing.first()?.text() else ""

// Whatever has happened since, what the page says of hints is true of the ticket beside it.
tested claim if @standing.has(:hints_forgiven) { @night.hints == 0 }

tested claim if @standing.has(:hint_refused) {
  @night.seat is :waiting(wanted) and not @night.can_finish(wanted.answer)
}

pub var motion = Motion {}

fn say(news: Remark?) {
  if news is some(said) { @standing.push(said) }
}

fn end_remarks(cue: Cue) { @standing.retain(said => not remarks.is_ended(said, cue)) }

fn loss_in_save() -> Loss? { loss_in(try Storage.get(:local, save_key)) }

fn remarks_on_arrival() -> List<Remark> {
  if loss_in_save() is some(loss) { [:save_damaged(loss)] } else { [] }
}

// An open tab keeps its own game if it can read nothing of a save, so it never loses all of it.
fn hear_other_tab() {
  end_remarks(:other_tab_saved)
  if loss_in_save() is some(loss) and loss != :game { say(:save_damaged(loss)) }
}

pub fn tick(seconds: F64, is_still: Bool) {
  @motion.now = seconds
  @motion.is_still = is_still
}

pub fn strike(key: Key) {
  @motion.struck = key
  @motion.struck_at = @motion.now
  match key {
    :letter(letter) => press(letter)
    :spoon => spoon()
    :dump => dump()
    :carriage_return => carriage_return()
  }
}

// This is the only place where the game is changed. If the move is refused, it returns why.
fn make(move: Move) -> Remark? {
  @saved.change(it => it.play(move)) catch failure {
    play(:jam)
    return match failure {
      LetterRefusal(refusal) => :refusal(remarks.on_letter(refusal))
      SpoonRefusal(refusal) => :refusal(remarks.on_spoon(refusal))
      HintRefusal(_) => :hint_refused
      DrinkRefusal(refusal) => :refusal(remarks.on_drink(refusal, @night))
      PurchaseRefusal(refusal) => :refusal(remarks.on_purchase(refusal))
    }
  }

  none
}

// Returns false if the move is refused, and says why.
fn attempt(move: Move) -> ignorable Bool {
  end_remarks(:move)
  refusal = make(move)
  say(refusal)
  refusal is none
}

fn press(letter: Letter) {
  if not attempt(:press(letter)) { return }
  @motion.poured_at[@night.glass.size() - 1] = @motion.now
  play(:pour(bottle_for(letter)))
  if @night.glass.shaken == @night.glass.size() { play(:shake) }
}

// The return key does whatever comes next.
fn carriage_return() {
  match @night.seat {
    :waiting(_) => serve()
    :satisfied(_, _) | :turned_down(_) => call_next()
    :closed => open_again()
  }
}

fn serve() {
  if not attempt(:serve) { return }
  @motion.served_at = @motion.now
  play(:bell)
}

fn call_next() {
  attempt(:call_next(roll()))
  @motion.seated_at = @motion.now
}

fn open_again() {
  attempt(:open_again(roll()))
  @motion.seated_at = @motion.now
}

fn spoon() {
  before = copy @night
  if not attempt(:spoon(roll())) { return }
  if before.glass.letters.last() is some(letter) {
    @motion.spoonfuls[before.glass.size() - 1] = Spoonful { letter, taken_at: @motion.now }
  }

  play(:spoon)
  say(remarks.on_spill(before, @night))
}

fn dump() {
  if not @is_waiting or @night.glass.is_empty() {
    end_remarks(:idle_dump)
    return
  }

  before = copy @night
  toss_glass()
  attempt(:dump(roll()))
  say(remarks.on_spill(before, @night))
}

pub fn hint() {
  refusal = make(:hint)
  end_remarks(if refusal is none { :hint_sold } else { :hint_refused })
  say(refusal)
}

pub fn turn_down() {
  toss_glass()
  attempt(:turn_down)
}

pub fn top_up(ingredient: Ingredient) {
  if attempt(:top_up(ingredient)) { play(:coins) }
}

// Returns false if the shop refuses. It says why itself, since it covers the page's remark.
pub fn buy(ware: Ware) -> Bool {
  is_sold = make(:buy(ware)) is none
  end_remarks(:purchase)
  if is_sold { play(:coins) }
  is_sold
}

fn toss_glass() {
  if @night.glass.is_empty() { return }
  @motion.dumped = @night.glass
  @motion.dumped_at = @motion.now
  play(:dump)
}

pub fn toggle_sound() { sound.toggle() }

fn roll() -> Int { Random.below(1 << 30) }
