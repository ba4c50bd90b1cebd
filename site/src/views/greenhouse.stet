// In the greenhouse there's nothing to match, so these controls take the place of the score.
import browser
import icons { Icon }
import ../game
import ../paint/foliage { paint_plant }
import ../paint/pen { fresh_pen }
import ../rules/coloring { Coloring }
import ../rules/growth { Detail }
import ../rules/mutant { mutant }
import ../rules/placement { board_bottom, board_left, board_size }
import ../rules/portrait { portrait_of }
import ../saving/saves

const picture_pixels = 2000
const picture_detail = Detail { finest: 0.007, most_buds: 120_000 }

pub view GreenhouseControls() {
  <section aria-label="Greenhouse">
    <div class="row" role="group" aria-label="Colors">
      for choice in Coloring.all {
        <button
          class="plain swatch"
          aria-label={choice.label}
          data-tip={choice.label}
          aria-pressed={game.coloring == choice}
          style.background-color="rgb({choice.middle >> 16} {(choice.middle >> 8) & 255} {choice.middle & 255})"
          on.click={saves.choose_coloring(choice)}
        ></button>
      }
    </div>
    <div class="row">
      <button class="primary" on.click={surprise()}><Icon name={icons.dices}/>"Surprise me"</button>
      <button on.click={await save_picture()}><Icon name={icons.download}/>"Save a picture"</button>
    </div>
  </section>
}

fn surprise() {
  copies = mutant(Random.below(1 << 32))
  game.change(it => it.replace(copies))
}

fn save_picture() {
  canvas = document.create_element("canvas")
  pen = fresh_pen(canvas, pixels: picture_pixels)
  pen.fill_style = "#111b15"
  pen.fill_rect(board_left, board_bottom, board_size, board_size)
  paint_plant(pen, portrait_of(game.copies, picture_detail), game.coloring)
  picture = await canvas.blob("image/png") else panic("the browser couldn't make a PNG")
  Files.download(File([picture], "plant.png"))
}
