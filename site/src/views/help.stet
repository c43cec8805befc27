// How to play.
import widgets/dialog
import ../rules/bar { guests_to_move_on }
import ../rules/night { guests_a_night }
import ../rules/word_list { longest }
import ./menu { Drink }

pub view Help(on.close) {
  <dialog.Dialog class="help" aria-label="How to play" on.close={on.close()}>
    <h2>"How to play"</h2>
    <p>
      "Fill each order by typing a word of 3 to {longest} letters. A key's color is the bottle that it pours from."
    </p>
    <dl>
      <dt><Drink word="cuts"/></dt>
      <dd>
        "Each letter pours one measure. This is two parts lime to one part soda, with cherry on top."
      </dd>
      <dt><Drink word="erased"/></dt>
      <dd>
        "Ratios must be exact, but can be scaled up. Four mango to two cherry is two to one, and longer words pay more."
      </dd>
      <dt><Drink word="trees"/></dt>
      <dd>"A doubled letter shakes all that's been poured, for good. Later letters lie on top."</dd>
    </dl>
    <p>
      <kbd>"Enter"</kbd>" serves the glass. "<kbd>"Backspace"</kbd>
      " dumps all of it, and nothing goes back in the bottles."
    </p>
    <p>
      "There's no clock. Serve {guests_to_move_on} of the {guests_a_night} guests to reach the next night. Up to the fifth, each has less in the bottles."
    </p>
    <button class="primary" on.click={on.close()}>"Back to the bar"</button>
  </dialog.Dialog>
}
