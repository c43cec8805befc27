import ./game
import ./rules/plumbing { letters_of }
import ./views/controls { Controls }
import ./views/speech { Speech }
import ./views/ticket { Ticket }

view Page() {
  <main id="bar" class="dark" tabindex="-1" autofocus on.keydown={hear_key(event)}>
    <header>
      <h1>"The Cocktail Typewriter"</h1>
    </header>
    <aside>
      <Speech night={game.night}/>
      if game.night.seat is :waiting(wanted) { <Ticket wanted={wanted} night={game.night}/> }
      <Controls/>
    </aside>
    <p class="remark" role="status">{game.remark}</p>
  </main>
}

fn hear_key(event: KeyEvent) {
  // A held key would drain a bottle, or rush past a guest.
  if event.ctrl or event.meta or event.alt or event.repeat { return }
  if event.key == "Enter" and event.target_is_self {
    game.carriage_return()
  } else if event.key is "Backspace" | "Delete" {
    game.tip_out()
  } else if event.key.size == 1 and letters_of(event.key.lower_ascii()) is [letter] {
    game.press(letter)
  } else {
    return
  }

  event.prevent_default()
  Window.focus("bar")
}
