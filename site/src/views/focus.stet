// The focus rests on the bar, so that Enter does whatever comes next in the game. A button has it
// only from Tab until it's pressed.
import browser

pub const bar_id = "bar"

// This is for a key that's struck, real or drawn, and for a dialog that closes.
pub fn return_to_bar() { Window.focus(bar_id) }

// The whole page's clicks come here, so that no button has to give the focus back itself. A dialog
// keeps the focus while it's open, even from the click that opens it.
pub fn return_from_button(click: PointerEvent) {
  button = button_under(click) else return
  if button.closest("dialog") is none { return_to_bar() }
}

pub fn button_under(event: PointerEvent) -> Element? {
  target = try event_of(event.handle)?.target?.as<Element>()
  target.closest("button")
}
