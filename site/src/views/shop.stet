// The shop, which is open while the bar is closed.
import icons { Icon }
import widgets/dialog
import ../game
import ../remarks
import ../rules/bill { tip }
import ../rules/night { bottle_capacity }
import ../rules/shop { Ware, cellar_measures }
import ../sound
import ./clicks
import ./ending { Ending }
import ./focus

type Showing = shop | ending

pub view ShopButton() {
  var showing: Showing? = none

  fn close() {
    @showing = none
    focus.return_to_bar()
  }

  fn show_ending() {
    @showing = :ending
    sound.play(:fanfare)
  }

  <button on.click={clicks.run_action(event, () => { @showing = :shop })}>
    "Shop"
  </button>
  match @showing {
    some(:shop) => <Shop on.close={close()} on.ending={show_ending()}/>
    some(:ending) => <Ending bar={game.bar} on.close={close()}/>
    none => {}
  }
}

view Shop(on.close, on.ending) {
  var refused: Ware? = none

  fn buy(ware: Ware) {
    @refused = if game.buy(ware) { none } else { ware }
    if @refused is not none { return }
    if ware == :deed { on.ending() } else { Window.focus("shop") }
  }

  // The focus starts on the heading, so that a stray Enter buys nothing.
  <dialog.Dialog class="shop" aria-label="The shop" on.close={on.close()}>
    <h2 id="shop" tabindex="-1" autofocus>"The shop " <small>"Safe ${game.bar.safe}"</small></h2>
    <ul>
      for ware in Ware.all {
        refusal = game.bar.shop_refusal(ware)
        <li>
          <Icon name={icon_of(ware)}/>
          <h3>{title_of(ware)}</h3>
          <p>{purpose_of(ware)}</p>
          if refusal is some(:owned(_)) {
            <b>"Yours"</b>
          } else {
            <button
              class.primary={refusal is none}
              aria-label="Buy the {ware.name} for ${ware.price}"
              on.click={clicks.run_purchase(event, () => buy(ware))}
            >
              "Buy ${ware.price}"
            </button>
          }
          <p class="lack" class.refused={@refused == ware} role="status">
            if refusal is some(reason) and reason is not :owned(_) {
              if @refused == ware { "Not sold. " }
              {remarks.on_purchase(reason)}
            }
          </p>
        </li>
      }
    </ul>
    <div class="row">
      <button on.click={on.close()}>"Back to the bar"</button>
      if game.bar.owned.has(:deed) { <button on.click={on.ending()}>"See the ending"</button> }
    </div>
  </dialog.Dialog>
}

table icon_of(ware: Ware) -> icons.Drawing {
  :cellar     => icons.barrel
  :gramophone => icons.music
  :deed       => icons.key_round
}

table title_of(ware: Ware) -> Str {
  :cellar     => "A cellar"
  :gramophone => "A gramophone"
  :deed       => "The deed"
}

fn purpose_of(ware: Ware) -> Text {
  match ware {
    :cellar => "Every night opens with {cellar_measures} more measures in each bottle, up to {bottle_capacity}."
    :gramophone => "A guest whose bill has no hints on it tips ${tip}."
    :deed =>
      "The bar is yours, and there's no more rent. It takes {ware.drinks} drinks on the menu."
  }
}
