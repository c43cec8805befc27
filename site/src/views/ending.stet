// What the player sees on buying the deed.
import browser
import widgets/dialog
import ../rules/bar { Bar }
import ../scene/party { draw_party, party_height, party_width }
import ./menu { Drink }

// The canvas has this many pixels to a unit, to be sharp on any screen.
const density = 2

pub view Ending(bar: Bar, on.close) {
  // The focus starts on the heading, so that a second Enter doesn't skip this.
  <dialog.AlertDialog class="ending" aria-label="The bar is yours" on.close={on.close()}>
    <h2 tabindex="-1" autofocus>"The bar is yours"</h2>
    <canvas
      width={party_width * density}
      height={party_height * density}
      role="img"
      aria-label="The landlady hands you the keys, while all eight regulars cheer."
      on.mount={await paint(element)}
    ></canvas>
    <section class="speech">
      <h2>"The landlady"</h2>
      <p>{farewell(bar)}</p>
    </section>
    <p>
      "You've reached night {bar.night.number}, with {bar.menu.size} drinks on the menu and a best till of ${max(bar.best_takings, bar.night.takings())}. There's no more rent, and the regulars will be back tomorrow."
    </p>
    <button class="primary" on.click={on.close()}>"Take the keys"</button>
    <ul aria-label="Your menu">
      for at, word in bar.menu key at { <li><Drink word={word}/></li> }
    </ul>
  </dialog.AlertDialog>
}

fn farewell(bar: Bar) -> Text {
  first = bar.menu.first()?.upper_ascii() else "drink"
  "Forty years I've had these keys, and never met anyone I'd trust with them. Then you poured that first {first}. They're yours now, dear. Mind the Q, it sticks in wet weather, and save me the stool by the window."
}

fn paint(canvas: HTMLCanvasElement) {
  pen = canvas.get_context("2d") else return
  start = await Window.next_frame()
  var now = start
  loop {
    pen.set_transform(density, 0, 0, density, 0, 0)
    is_still = Window.matches_media("(prefers-reduced-motion: reduce)")
    draw_party(pen, (now - start) / 1000.0, is_still)
    now = await Window.next_frame()
  }
}
