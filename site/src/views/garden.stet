// The garden, where the player's placements grow into a plant.
import browser
import icons { Icon }
import ../game
import ../paint/cells { paint_cells }
import ../paint/foliage { paint_plant, sketch }
import ../paint/pen { fresh_pen }
import ../rules/grid { cells_of }
import ../rules/growth { Plant, grow }
import ../rules/portrait { portrait_of }
import ../timelapse
import ./range { Range }
import ./viewport

pub var shows_cells = false

pub fn toggle_cells() { @shows_cells = not @shows_cells }

pub view Garden() {
  task keep_painted {
    restart on game.puzzle,
      game.coloring,
      game.copies,
      timelapse.repeats,
      @shows_cells,
      viewport.size

    await next_draw()
    if timelapse.repeats is some(repeats) {
      paint(grow(game.copies, sketch, repeats))
      return
    }

    paint(grow(game.copies, sketch))
    await game.pause()
    paint(portrait_of(game.copies))
  }

  <canvas id="plant" role="img" aria-label="The plant that grows from your copies"></canvas>
  if game.copies.is_empty() { <p class="bare">"Nothing grows here yet. Add a copy."</p> }
  <GrowthControls/>
}

view GrowthControls() {
  live count = timelapse.repeats?.ceil().to_int() else timelapse.full_repeats

  <div class="growth">
    <button class="small" on.click={timelapse.replay()}><Icon name={icons.sprout}/>"Regrow"</button>
    <label>
      <span id="repeats">
        if timelapse.repeats is none {
          "Fully grown"
        } else {
          {@count.with_noun("repeat", "repeats")}
        }
      </span>
      <Range
        class="track"
        aria-label="Repeats"
        low={0}
        high={timelapse.full_repeats}
        position={@count}
        on.slide={timelapse.show(value)}
      />
    </label>
  </div>
}

fn paint(plant: Plant) {
  pen = fresh_pen(document.element("canvas#plant"))
  paint_plant(pen, plant, game.coloring)
  if @shows_cells and game.puzzle.has_target() {
    paint_cells(pen, game.target, cells_of(game.copies))
  }
}
