// The title, and how the night is going.
import ../game
import ../rules/night { Night, guests_a_night }

pub view Masthead() {
  night = game.night

  <header>
    <h1>"The Cocktail Typewriter"</h1>
    <p class="progress">
      <span>"Night {night.number} "</span>
      <span
        class="stools"
        role="img"
        aria-label="{night.guests_served()} served, {guests_a_night - night.outcomes.size} to go"
      >
        for turn in 0..guests_a_night { <span class={stool_class(night, turn)}></span> }
      </span>
      <b>"${night.takings()}"</b>
    </p>
  </header>
}

fn stool_class(night: Night, turn: Int) -> Literal {
  match night.outcomes.get(turn) {
    some(:served(_, _)) => "served"
    some(:missed(_)) => "missed"
    none => if turn == night.turn() { "seated" } else { "to-come" }
  }
}
