// Tells a click that was meant from the rest of a double click, and from a press that slides off.
import browser
import ../game
import ../rules/night { Seat }
import ../scene/keyboard { Key }

// Taps this close together, in milliseconds, make a double tap.
const double_tap_time = 500.0

// This is none if that click was on something for sale.
var seat_at_first_click: Seat? = none
var tapped_to_buy_at = -double_tap_time

// The drawn key that the last press on the canvas began on.
var pressed_key: Key? = none

// Once a click has moved the game on, other keys and buttons may be under the pointer, so the rest
// of its double click does nothing. The canvas and the buttons both come here, since a double click
// can start on one and end on the other.
pub fn run_action(click: PointerEvent, act: fn()) {
  if click.click_count <= 1 { @seat_at_first_click = game.night.seat }
  if @seat_at_first_click == game.night.seat { act() }
}

// Only the first click of a run can buy, wherever the run began, and the rest of it does nothing.
// A browser may not count a finger's taps, so those are timed too.
pub fn run_purchase(click: PointerEvent, buy: fn()) {
  @seat_at_first_click = none
  if click.touch {
    since = click.time_stamp - replace(edit @tapped_to_buy_at, click.time_stamp)
    if since < double_tap_time { return }
  }

  if click.click_count <= 1 { buy() }
}

// A press on a button or a drawn key leaves the focus where it is until it turns out to be a click.
// Otherwise one that slid off would change what the next Enter does.
pub fn begin_on_page(press: PointerEvent) {
  target = event_of(press.handle)?.target?.as<Element>() else return
  if target.closest("button") is not none { press.prevent_default() }
}

pub fn begin_on_canvas(press: PointerEvent, key: Key?) {
  @pressed_key = key
  if key is not none { press.prevent_default() }
}

// The browser sends no click for a press that slides off a button, but it does for one that ends
// anywhere on the canvas. So a key is struck only if the press began on it too.
pub fn end_on_canvas(click: PointerEvent, key: Key?, strike: fn(Key)) {
  run_action(click, () => {
    if key is some(released) and @pressed_key == released { strike(released) }
  })
}
