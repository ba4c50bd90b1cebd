// The garden, where the player's placements grow into a plant.
import browser
import ../game
import ../paint/cells { paint_cells }
import ../paint/foliage { paint_plant, portrait, sketch }
import ../paint/pen { fresh_pen }
import ../rules/grid { cells_of }
import ../rules/growth { Detail, grow }
import ./viewport

pub var shows_cells = false

pub fn toggle_cells() { @shows_cells = not @shows_cells }

pub view Garden() {
  task keep_painted {
    restart on game.puzzle, game.copies, @shows_cells, viewport.size

    _ = await Window.next_frame()
    paint(sketch)
    await sleep(200ms)
    await until not game.bench.is_dragging()
    paint(portrait)
  }

  <div class="garden">
    <canvas id="plant" role="img" aria-label="The plant that grows from your copies"></canvas>
  </div>
}

fn paint(detail: Detail) {
  pen = fresh_pen(document.element("canvas#plant"))
  paint_plant(pen, grow(game.copies, detail), game.puzzle.coloring)
  if @shows_cells { paint_cells(pen, game.target, cells_of(game.copies)) }
}
