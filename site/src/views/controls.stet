// The buttons under the ticket.
import ../game
import ../rules/bill { hint_cost }
import ../rules/night { guests_a_night }

pub view Controls() {
  // The focus goes back to the bar, or the next Enter would press the same button again.
  <div class="controls" on.click={Window.focus("bar")}>
    <button class="primary" on.click={game.strike(:carriage_return)}>{next_step()}</button>
    if game.is_waiting {
      <button disabled={game.night.glass.is_empty()} on.click={game.strike(:dump)}>"Dump"</button>
      <button disabled={not game.night.can_hint()} on.click={game.hint()}>
        "Hint ${hint_cost}"
      </button>
      <button on.click={game.turn_down()}>"Give up"</button>
    }
  </div>
}

fn next_step() -> Text {
  match game.night.seat {
    :waiting(_) => "Serve"
    :closed => "Open for night {game.bar.next_night()}"
    else => if game.night.outcomes.size < guests_a_night { "Next guest" } else { "Close up" }
  }
}
