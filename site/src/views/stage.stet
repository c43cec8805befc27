// The canvas, whose typewriter can be clicked or tapped.
import browser
import ../game
import ../rules/night { Night }
import ../rules/plumbing { Ingredient }
import ../rules/shop { Ware }
import ../scene/keyboard { Key, key_at }
import ../scene/layout { fit }
import ../scene/scene { draw_scene }
import ./clicks
import ./focus

// The width and height of the canvas, as it was last painted.
pub var size: (F64, F64)? = none

pub view Stage() {
  var is_over_key = false

  // The real keyboard does all that the drawn one does, so this needn't take the focus.
  <div
    class="stage"
    class.over-key={@is_over_key}
    role="presentation"
    on.pointermove={@is_over_key = key_under(event) is not none}
    on.mousedown={clicks.begin_on_canvas(event, key_under(event))}
    on.click={clicks.end_on_canvas(event, key_under(event), strike)}
  >
    <canvas
      role="img"
      aria-label={description(game.night, game.bar.owned)}
      on.mount={await paint(element)}
    ></canvas>
  </div>
}

// What the picture shows, for someone who can't see it.
fn description(night: Night, owned: [Ware]) -> Text {
  layers =
    night.glass.layers().map(layer => { "{layer.to - layer.from} {night.glass.name_of(layer)}" })

  drink = if layers.is_empty() {
    "is empty"
  } else {
    "holds {night.word().upper_ascii()}: {layers.join(", then ")}"
  }

  levels = Ingredient.all.map(ingredient => "{night.bottles.left(ingredient)} {ingredient.name}")
  wares = owned.map(ware => "The {ware.name} is yours. ").join("")
  "The glass {drink}. {wares}The bottles have {levels.join(", ")}."
}

fn strike(key: Key) {
  focus.return_to_bar()
  game.strike(key)
}

fn key_under(event: PointerEvent) -> Key? {
  (plan, frame) = fit(event.width, event.height)
  (scene_x, scene_y) = frame.inward(event.x, event.y)
  (x, y) = plan.typewriter.inward(scene_x, scene_y)
  key_at(x, y)
}

fn paint(canvas: HTMLCanvasElement) {
  pen = canvas.get_context("2d") else return
  loop {
    milliseconds = await Window.next_frame()
    game.tick(milliseconds / 1000.0, Window.matches_media("(prefers-reduced-motion: reduce)"))
    (width, height) = (F64(canvas.client_width), F64(canvas.client_height))
    if width == 0.0 or height == 0.0 { continue }
    if @size != (width, height) { @size = (width, height) }
    density = window.device_pixel_ratio
    resize(
      canvas,
      (width * density).to_int_clamped(1, 16_384),
      (height * density).to_int_clamped(1, 16_384),
    )
    pen.set_transform(density, 0, 0, density, 0, 0)
    draw_scene(pen, width, height, game.night, game.bar.owned, game.motion)
  }
}

// Setting a canvas's size is slow, even if that doesn't change it.
fn resize(canvas: HTMLCanvasElement, width: Int, height: Int) {
  if canvas.width != width { canvas.width = width }
  if canvas.height != height { canvas.height = height }
}
