// How to play.
import widgets/dialog
import ../rules/bar { guests_to_move_on }
import ../rules/bill { clean_pour_bonus }
import ../rules/night { bottle_capacity, guests_a_night }
import ../rules/shop { Ware, top_up_measures, top_up_price }
import ../rules/word_list { longest }
import ./menu { Drink }

pub view Help(on.close) {
  <dialog.Dialog class="help" aria-label="How to play" on.close={on.close()}>
    // With the focus on the button, a short screen would open at the foot of the help.
    <h2 tabindex="-1" autofocus on.keydown.enter={if not event.repeat { on.close() }}>
      "How to play"
    </h2>
    <p>
      "Fill each order by typing a word of 3 to {longest} letters. A key's color is the bottle that it pours from."
    </p>
    <dl>
      <dt><Drink word="cuts"/></dt>
      <dd>
        "Each letter pours one measure. This is two parts lime to one part soda, with cherry on top."
      </dd>
      <dt><Drink word="erased"/></dt>
      <dd>
        "Ratios must be exact, but can be scaled up. Four mango to two cherry is two to one, and longer words pay more."
      </dd>
      <dt><Drink word="trees"/></dt>
      <dd>"A doubled letter shakes all that's been poured, for good. Later letters lie on top."</dd>
    </dl>
    <p>
      <kbd>"Enter"</kbd>" serves the glass. "<kbd>"Backspace"</kbd>
      " or SPOON takes out the top measure, unless it's been shaken in. "<kbd>"Delete"</kbd>
      " or DUMP empties the whole glass. Either loses the ${clean_pour_bonus} for a clean pour, and what's poured never goes back."
    </p>
    <p>
      "There's no clock. Serve {guests_to_move_on} of the {guests_a_night} guests, and pay the rent, to reach the next night. Up to the fifth, each has less in the bottles."
    </p>
    <p>
      "Bills go into your "<b>"safe"</b>", and the "<b>"rent"</b>
      " comes out at closing. If you're short, nothing is taken, and the night is played again."
    </p>
    <p>
      "Until closing, a bottle's tag buys a "<b>"top-up"</b>
      " of {top_up_measures} measures for ${top_up_price}, up to {bottle_capacity}. After it, the "
      <b>"shop"</b>
      " sells a cellar, a gramophone and the deed. Save ${Ware.deed.price}, put {Ware.deed.drinks} drinks on the menu, and the bar can be yours."
    </p>
    <button class="primary" on.click={on.close()}>"Back to the bar"</button>
  </dialog.Dialog>
}
