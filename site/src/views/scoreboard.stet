// How well the plant in the garden matches its target.
import icons { Icon }
import ../addresses { greenhouse_link, species_link }
import ../commands { perform }
import ../game
import ../paint/cells { missed_color, spilled_color }
import ../rules/bench { Settling }
import ../rules/score { Score, star_marks, stars_for, winning_mark }
import ./garden

pub view Scoreboard(score: Score) {
  live percent = score.percent()

  <section class="scoreboard" class.won={score.is_win()} aria-label="Score">
    <p class="match"><strong id="percent">"{@percent}%"</strong> " match"</p>
    <button id="settle" class="small" disabled={not game.can_settle} on.click={perform(:settle)}>
      if game.bench.is_settling() { "Stop" } else { "Settle" }
    </button>
    <Meter percent={@percent}/>
    <div class="tally">
      <span class="count">
        <i style.background-color={missed_color}></i>"{score.missed} missed"
      </span>
      <span class="count">
        <i style.background-color={spilled_color}></i>"{score.spilled} spilled"
      </span>
      <button
        class="ghost small"
        aria-pressed={garden.shows_cells}
        on.click={garden.toggle_cells()}
      >
        <Icon name={icons.grid_3x3}/><span class="caption">"Show cells"</span>
      </button>
    </div>
    <div class="verdict">
      <div>
        <p id="settled" role="status">{report(game.bench.settling(), @percent)}</p>
        <p id="verdict" role="status">{verdict(stars_for(@percent))}</p>
      </div>
      if score.is_win() { <Onward/> }
    </div>
  </section>
}

view Onward() {
  if game.puzzle.origin.next_species() is some(kind) {
    <a class="button primary" href={species_link(kind)}>
      "Next plant"<Icon name={icons.arrow_right}/>
    </a>
  } else {
    <a class="button primary" href={greenhouse_link()}>"Grow your own"</a>
  }
}

view Meter(percent: Int) {
  <div class="meter" aria-hidden="true">
    <div class="fill" style.width="{percent}%"></div>
    for mark in star_marks {
      <span class="mark" class.earned={percent >= mark} style.left="{mark}%">"★"</span>
    }
  </div>
}

fn report(settling: Settling?, percent: Int) -> Text {
  match settling {
    none | some(:working) => ""
    some(:raised(from)) => "Settled from {from}% to {percent}%."
    some(:no_better) => "Nothing nearby fits better."
    some(:unavailable) => "Settle couldn't load. Try again."
  }
}

fn verdict(stars: Int) -> Text {
  match stars {
    0 => "Reach {winning_mark}% to win."
    1 => "It took root! {star_marks[1]}% earns a second star."
    2 => "A fine specimen! {star_marks[2]}% earns a third star."
    else => "Best in show!"
  }
}
