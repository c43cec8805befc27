// The title, and how the night is going.
import icons { Icon }
import ../game
import ../rules/night { Night, guests_a_night }
import ../sound
import ./focus
import ./help { Help }

pub view Masthead() {
  var shows_help = false

  fn close_help() {
    @shows_help = false
    focus.return_to_bar()
  }

  night = game.night

  <header>
    <h1>"The Cocktail Typewriter"</h1>
    <p class="progress">
      <span>"Night {night.number} "</span>
      <span
        class="stools"
        role="img"
        aria-label="{night.guests_served()} served, {guests_a_night - night.outcomes.size} to go"
      >
        for turn in 0..guests_a_night { <span class={stool_class(night, turn)}></span> }
      </span>
      <b>"${night.takings()}"</b>
    </p>
    <p class="money">
      <span>"Safe " <b>"${game.bar.safe}"</b></span>
      if game.bar.rent_due() is some(rent) { <span>" Rent " <b>"${rent}"</b></span> }
    </p>
    <div class="tools">
      <button
        class="ghost icon"
        aria-label={if sound.is_muted { "Turn sound on" } else { "Turn sound off" }}
        on.click={game.toggle_sound()}
      >
        <Icon name={if sound.is_muted { icons.volume_x } else { icons.volume_2 }}/>
      </button>
      <button class="ghost" on.click={@shows_help = true}>"Help"</button>
    </div>
  </header>
  if @shows_help { <Help on.close={close_help()}/> }
}

fn stool_class(night: Night, turn: Int) -> Literal {
  match night.outcomes.get(turn) {
    some(:served(_, _)) => "served"
    some(:missed(_)) => "missed"
    none => if turn == night.turn() { "seated" } else { "to-come" }
  }
}
