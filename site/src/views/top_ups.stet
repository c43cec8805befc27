// A price tag on the neck of each bottle, which buys a top-up. They're buttons that lie over the
// canvas, so they take no room from the order or the keys.
import widgets/tooltips
import ../game
import ../rules/plumbing { Ingredient }
import ../rules/shop { top_up_measures, top_up_price }
import ../scene/layout { fit }
import ../scene/rack { bottle_x, neck_y }
import ./clicks
import ./stage

// A tag's button takes in the gauge below it, to be big enough for a finger. This is in the rack's
// units.
const tag_size = 94.0

// How far down the canvas the tags' buttons begin.
pub fn top_of_tags(width: F64, height: F64) -> F64 {
  (plan, frame) = fit(width, height)
  (x, y) = plan.rack.outward(0, neck_y - tag_size / 2.0)
  frame.outward(x, y).1
}

pub view TopUps() {
  (width, height) = stage.size else return
  (plan, frame) = fit(width, height)

  <div class="top-ups" style.--unit="{plan.rack.scale * frame.scale}px" style.--size={tag_size}>
    for ingredient in Ingredient.all {
      (scene_x, scene_y) = plan.rack.outward(bottle_x(ingredient), neck_y)
      (x, y) = frame.outward(scene_x, scene_y)
      <button
        class="plain"
        class.denied={game.bar.top_up_refusal(ingredient) is not none}
        aria-label="Top up {ingredient.name}: {top_up_measures} measures for ${top_up_price}"
        data-tip="Add {top_up_measures} measures of {ingredient.name} for ${top_up_price}"
        style.left="{x}px"
        style.top="{y}px"
        on.click={clicks.run_purchase(event, () => game.top_up(ingredient))}
      >
        <span>"+{top_up_measures} ${top_up_price}"</span>
      </button>
    }
    <tooltips.Tooltips/>
  </div>
}
