import browser
import ./paint/foliage { paint_plant }
import ./paint/pen { fresh_pen }
import ./rules/growth { Detail, grow }
import ./rules/species { Species }

const detail = Detail { finest: 0.012, most_buds: 30_000 }

view Page() {
  <main>
    for kind in Species.all {
      <canvas
        width="440"
        height="440"
        role="img"
        aria-label={kind.title}
        on.mount={paint_plant(fresh_pen(element), grow(kind.secret(), detail), kind.coloring)}
      ></canvas>
    }
  </main>
}
