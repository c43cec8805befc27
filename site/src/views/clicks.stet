// Tells a click that was meant from the rest of a double click.
import ../game
import ../rules/night { Seat }

var seat_at_first_click = Seat.closed

// Once a click has moved the game on, other keys and buttons may be under the pointer. The canvas
// and the buttons both ask here, since a double click can start on one and end on the other.
pub fn is_meant(click: PointerEvent) -> Bool {
  if click.click_count <= 1 { @seat_at_first_click = game.night.seat }
  @seat_at_first_click == game.night.seat
}
