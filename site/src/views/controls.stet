// The buttons under the ticket.
import ../game
import ../rules/bill { hint_cost }
import ../rules/night { guests_a_night }
import ./clicks
import ./shop { ShopButton }

pub view Controls() {
  <div class="controls">
    <button
      class="primary"
      on.click={clicks.run_action(event, () => game.strike(:carriage_return))}
    >
      {next_step()}
    </button>
    if game.is_waiting {
      <button
        disabled={game.night.glass.is_empty()}
        on.click={clicks.run_action(event, () => game.strike(:dump))}
      >
        "Dump"
      </button>
      <button
        disabled={not game.night.has_hints_left()}
        on.click={clicks.run_action(event, () => game.hint())}
      >
        "Hint ${hint_cost}"
      </button>
      <button on.click={clicks.run_action(event, () => game.turn_down())}>"Give up"</button>
    }
    if game.night.seat is :closed { <ShopButton/> }
  </div>
}

fn next_step() -> Text {
  match game.night.seat {
    :waiting(_) => "Serve"
    :closed => "Open for night {game.bar.next_night()}"
    else => if game.night.outcomes.size < guests_a_night { "Next guest" } else { "Close up" }
  }
}
