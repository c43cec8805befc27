// What the landlady asks for as the bar closes.
import json { Json }

// Either the whole rent was taken from the safe, or none of it was.
pub type Settlement = paid(Int) | short_by(Int)

pub Settlement is Json

pub table rent_for(night: Int) -> Size {
  1    => 15
  2    => 20
  3    => 25
  4    => 30
  else => 35
}
