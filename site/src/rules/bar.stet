// All that's kept from one visit to the next.
import json { Json }
import ./night { Night }

pub const guests_to_move_on = 5

pub data Bar { night: Night, menu: List<Text> = [], best_takings: Int = 0 }
pub Bar is Json

// The first order is the same for everyone, so it needs no luck.
pub fn Bar.new() -> Bar { Bar { night: Night(1, 0) } }

pub fn Bar.serve(edit self) { @night.serve(edit @menu) }

// Refills the bottles, once the night before is over.
pub fn Bar.open_again(edit self, luck: Int) {
  claim @menu == old @menu

  if @night.seat is not :closed { return }
  @best_takings = max(@best_takings, @night.takings())
  @night = Night(@next_night(), luck)
}

// The orders only get harder after a night when most guests got their drink.
pub fn Bar.next_night(self) -> Int {
  if @night.guests_served() >= guests_to_move_on { @night.number + 1 } else { @night.number }
}
