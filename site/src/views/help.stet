// The rules of the game, and its keys.
import browser
import icons { Icon }
import widgets/dialog { Dialog }
import widgets/shortcuts
import ../commands { commands }
import ../paint/foliage { paint_plant, sketch }
import ../paint/pen { fresh_pen }
import ../rules/arrangement { most_copies }
import ../rules/grid { grid_side }
import ../rules/growth { grow }
import ../rules/placement { largest_size, smallest_size }
import ../rules/score { winning_mark }
import ../rules/species { Species }

pub view HelpButton() {
  var is_open = false

  <button class="ghost" on.click={@is_open = true}>
    <Icon name={icons.circle_question_mark}/><span class="caption">"How to play"</span>
  </button>
  if @is_open {
    <Dialog aria-label="Rules and keys" class="help" on.close={@is_open = false}>
      <header>
        <h2>"A floret is a small cauliflower"</h2>
        <button on.click={@is_open = false}>"Close"</button>
      </header>
      <div class="columns">
        <Rules/>
        <shortcuts.Sheet class="wide-only" commands={commands}/>
      </div>
    </Dialog>
  }
}

view Rules() {
  <div class="wide stack">
    <div class="stages">
      for repeats in [1, 2, 5] { <Stage repeats={repeats}/> }
    </div>
    <p>
      <strong>"Cover the silhouette. "</strong>
      "Drag a copy to move it, and pull its white handle to turn and resize it. "
      "A stalk grows to each copy's numbered foot, so the trunk takes care of itself. "
      "You may use up to {most_copies} copies, from {smallest_size}% to {largest_size}% of the whole."
    </p>
    <p>
      <strong>"Watch it grow. "</strong>
      "The garden never sees the silhouette. It only repeats your placements inside themselves, "
      "again and again. The better they cover the shape, the more like it they grow."
    </p>
    <p>
      <strong>"Match {winning_mark}% to win. "</strong>
      "Your plant and the target are compared on a grid of {grid_side} by {grid_side} cells. "
      "Cells that you miss and cells that you spill into both count against you. "
      "Any arrangement that's close enough wins, in any order."
    </p>
    <p>
      <strong>"Settle a near miss. "</strong>
      "When the copies look right, Settle shifts each a little so that the plant matches better. "
      "It sees only the silhouette, and never adds, removes or mirrors a copy. "
      "You can undo it, or press it again. While it works, Stop or Escape ends it."
    </p>
  </div>
}

view Stage(repeats: Int) {
  <figure>
    <canvas aria-hidden="true" on.mount={await paint_stage(element, repeats)}></canvas>
    <figcaption>{repeats.with_noun("repeat", "repeats")}</figcaption>
  </figure>
}

fn paint_stage(canvas: HTMLCanvasElement, repeats: Int) {
  // The canvas has no size until its dialog has opened.
  await next_draw()
  paint_plant(fresh_pen(canvas), grow(Species.cauliflower.secret(), sketch, F64(repeats)), :cream)
}
