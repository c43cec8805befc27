import browser
import ./game
import ./rules/plumbing { letters_of }
import ./scene/keyboard { Key }
import ./sound
import ./views/clicks
import ./views/controls { Controls }
import ./views/focus
import ./views/masthead { Masthead }
import ./views/menu { Menu }
import ./views/receipts { Closing, NoSale, Receipt }
import ./views/remark { Remark }
import ./views/speech { Speech }
import ./views/stage { Stage }
import ./views/ticket { Ticket }
import ./views/top_ups { TopUps }

// The saved game changes only by a move, and no move takes away what's been earned. The sound's
// switch is saved too, by a file that can't reach the game's slot.
claim never uses Storage.set except [game.make, sound.toggle]

view Page() {
  <main
    id={focus.bar_id}
    class="dark"
    class.closed={game.night.seat is :closed}
    tabindex="-1"
    autofocus
    on.mount={focus.return_after_buttons()}
    on.keydown={hear_key(event)}
    on.mousedown={clicks.begin_on_page(event)}
    // A button that's disabled sends no mousedown.
    on.pointerdown={clicks.begin_on_page(event)}
  >
    <Masthead/>
    <Stage/>
    <aside>
      <Speech night={game.night}/>
      match game.night.seat {
        :waiting(wanted) => <Ticket wanted={wanted} night={game.night}/>
        :satisfied(_, bill) => <Receipt bill={bill}/>
        :turned_down(wanted) => <NoSale answer={wanted.answer}/>
        :closed => <Closing bar={game.bar}/>
      }
      <Controls/>
      <Menu words={game.bar.menu}/>
    </aside>
    if game.night.seat is not :closed { <TopUps/> }
    <Remark/>
  </main>
}

fn hear_key(event: KeyEvent) {
  key = typewriter_key(event) else return
  event.prevent_default()
  focus.return_to_bar()

  // A held key would drain a bottle, empty the glass, or rush past a guest.
  if not event.repeat { game.strike(key) }
}

fn typewriter_key(event: KeyEvent) -> Key? {
  if event.ctrl or event.meta or event.alt { return none }

  // A button that has the focus keeps its own Enter.
  is_on_button = document.active_element?.matches("button") else false
  if event.key == "Enter" and not is_on_button { return :carriage_return }
  if event.key == "Backspace" { return :spoon }
  if event.key == "Delete" { return :dump }
  if event.key.size != 1 { return none }
  :letter(try letters_of(event.key.lower_ascii()).first())
}
