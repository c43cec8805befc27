// The focus rests on the bar, so that Enter does whatever comes next in the game. A button has it
// only from Tab until it's pressed.
import browser

pub const bar_id = "bar"

// This is for a key that's struck, real or drawn, and for a dialog that closes.
pub fn return_to_bar() { Window.focus(bar_id) }

// This hears the whole page's clicks, so that no button has to give the focus back itself. A dialog
// keeps the focus while it's open, even from the click that opens it.
pub fn return_after_buttons() {
  document.on_click(click => {
    if passed_through(click, "button") and not passed_through(click, "dialog") { return_to_bar() }
  })
}

// The event's path is used, since its target may have left the page by now.
fn passed_through(event: Event, selector: Str) -> Bool {
  event.composed_path().any(target => target.as<Element>()?.matches(selector) else false)
}
