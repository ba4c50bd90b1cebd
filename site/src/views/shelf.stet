// The list of plants to choose from.
import browser
import icons { Icon }
import ../addresses { greenhouse_link, species_link }
import ../game
import ../paint/foliage { fill_plant, paint_plant }
import ../paint/pen { fresh_pen }
import ../rules/growth { Detail, grow }
import ../rules/species { Species }
import ./viewport

const thumbnail = Detail { finest: 0.04, most_buds: 900 }

pub view Shelf() {
  // On a narrow screen the shelf scrolls sideways, and the chosen plant may be out of sight.
  task show_chosen {
    restart on game.puzzle, viewport.size

    await next_draw()
    chosen = document.query_selector("nav [aria-current]")?.as<HTMLElement>() else return
    Window.scroll("shelf", chosen.offset_left - chosen.offset_width, 0)
  }

  <nav id="shelf" aria-label="Plants">
    for kind in Species.all { <Packet kind={kind}/> }
    <a href={greenhouse_link()} aria-current={if game.puzzle.origin == :greenhouse { "page" }}>
      <span class="emblem"><Icon name={icons.sprout}/></span>
      <span class="name">"Greenhouse"</span>
      <small>"Grow your own"</small>
    </a>
  </nav>
}

view Packet(kind: Species) {
  live stars = game.best_stars(:species(kind))

  <a href={species_link(kind)} aria-current={if game.puzzle.origin == :species(kind) { "page" }}>
    <canvas
      key={@stars}
      aria-hidden="true"
      on.mount={paint_thumbnail(element, kind, @stars)}
    ></canvas>
    <span class="name">{kind.title}</span>
    <span class="stars" role="img" aria-label={@stars.with_noun("star", "stars")}>
      for star in 1..=3 { <span class.lit={star <= @stars}>"★"</span> }
    </span>
  </a>
}

// A plant is only a silhouette until it has been won.
fn paint_thumbnail(canvas: HTMLCanvasElement, kind: Species, stars: Int) {
  pen = fresh_pen(canvas)
  plant = grow(kind.secret(), thumbnail)
  if stars > 0 {
    paint_plant(pen, plant, kind.coloring)
  } else {
    pen.fill_style = "#587061"
    fill_plant(pen, plant)
  }
}
