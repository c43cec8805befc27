// The remark, if there is one. It lies over the bottles, and stops short of their tags.
import ../game
import ./stage
import ./top_ups { top_of_tags }

pub view Remark() {
  room = stage.size.map(((width, height)) => top_of_tags(width, height))

  <div class="above-tags" style.--room="{room else 0.0}px">
    <p class="remark" role="status">{game.remark}</p>
  </div>
}
