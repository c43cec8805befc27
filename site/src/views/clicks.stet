// Tells a click that was meant from the rest of a double click, and from a press that slides off.
import ../game
import ../rules/night { Seat }
import ./focus { button_under }

// Taps this close together, in milliseconds, make a double tap.
const double_tap_time = 500.0

// This is none if that click was on something for sale.
var seat_at_first_click: Seat? = none
var tapped_to_buy_at = -double_tap_time

// Once a click has moved the game on, other keys and buttons may be under the pointer. The canvas
// and the buttons both ask here, since a double click can start on one and end on the other.
pub fn is_meant(click: PointerEvent) -> Bool {
  if click.click_count <= 1 { @seat_at_first_click = game.night.seat }
  @seat_at_first_click == game.night.seat
}

// Only the first click of a run can buy, wherever the run began, and the rest of it does nothing.
// A browser may not count a finger's taps, so those are timed too.
pub fn may_buy(click: PointerEvent) -> Bool {
  @seat_at_first_click = none
  if click.touch {
    since = click.time_stamp - replace(edit @tapped_to_buy_at, click.time_stamp)
    if since < double_tap_time { return false }
  }

  click.click_count <= 1
}

// A press that slid off a button would leave the focus there, for the next Enter to press it.
pub fn keep_focus(press: PointerEvent) {
  if button_under(press) is not none { press.prevent_default() }
}
