// The game's state, and everything that the player can do to it.
import storage
import ./remarks
import ./rules/bar { Bar, Move }
import ./rules/night { Jam, Refusal }
import ./rules/plumbing { Letter, bottle_for }
import ./scene/keyboard { Key }
import ./scene/motion { Motion }
import ./sound { play }

live saved = storage.slot("bar", Bar(), from_text: Bar.read, on.outside_change: @remark = "")
pub live bar = @saved.value
pub live night = @bar.night
pub live is_waiting = @night.seat is :waiting(_)

// Why the last thing that the player tried didn't work.
pub var remark = ""

pub var motion = Motion {}

pub fn tick(seconds: F64, is_still: Bool) {
  @motion.now = seconds
  @motion.is_still = is_still
}

pub fn strike(key: Key) {
  @motion.struck = key
  @motion.struck_at = @motion.now
  match key {
    :letter(letter) => press(letter)
    :dump => dump()
    :carriage_return => carriage_return()
  }
}

// This is the only place where the game is changed. If the move is refused, it says why.
fn make(move: Move) -> ignorable Bool {
  @saved.change(it => it.play(move)) catch failure {
    @remark = match failure {
      Jam(jam) => remarks.on_jam(jam)
      Refusal(refusal) => remarks.on_refusal(refusal, @night)
    }

    play(:jam)
    return false
  }

  true
}

fn press(letter: Letter) {
  @remark = ""
  if not make(:press(letter)) { return }
  @motion.poured_at[@night.glass.size() - 1] = @motion.now
  play(:pour(bottle_for(letter)))
  if @night.glass.shaken == @night.glass.size() { play(:shake) }
}

// The return key does whatever comes next.
fn carriage_return() {
  @remark = ""
  match @night.seat {
    :waiting(_) => serve()
    :satisfied(_, _) | :turned_down(_) => call_next()
    :closed => open_again()
  }
}

fn serve() {
  if not make(:serve) { return }
  @motion.served_at = @motion.now
  play(:bell)
}

fn call_next() {
  make(:call_next(roll()))
  @motion.seated_at = @motion.now
}

fn open_again() {
  make(:open_again(roll()))
  @motion.seated_at = @motion.now
}

fn dump() {
  if not @is_waiting or @night.glass.is_empty() { return }
  before = copy @night
  toss_glass()
  make(:dump(roll()))
  @remark = remarks.on_spill(before, @night)
}

pub fn hint() { make(:hint) }

pub fn turn_down() {
  @remark = ""
  toss_glass()
  make(:turn_down)
}

fn toss_glass() {
  if @night.glass.is_empty() { return }
  @motion.dumped = @night.glass
  @motion.dumped_at = @motion.now
  play(:dump)
}

pub fn toggle_sound() { sound.toggle() }

fn roll() -> Int { Random.below(1 << 30) }
