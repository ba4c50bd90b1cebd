// The list of plants to choose from.
import browser
import ../addresses { species_link }
import ../game
import ../paint/foliage { paint_plant }
import ../paint/pen { fresh_pen }
import ../rules/growth { Detail, grow }
import ../rules/species { Species }

const thumbnail = Detail { finest: 0.04, most_buds: 900 }

pub view Shelf() {
  <nav aria-label="Plants">
    for kind in Species.all { <Packet kind={kind}/> }
  </nav>
}

view Packet(kind: Species) {
  <a href={species_link(kind)} aria-current={if game.puzzle.origin == :species(kind) { "page" }}>
    <canvas aria-hidden="true" on.mount={paint_thumbnail(element, kind)}></canvas>
    <span class="name">{kind.title}</span>
  </a>
}

fn paint_thumbnail(canvas: HTMLCanvasElement, kind: Species) {
  paint_plant(fresh_pen(canvas), grow(kind.secret(), thumbnail), kind.coloring)
}
