// A game in which a plant is covered with small copies of itself, and regrown from them.
import site
import widgets/toasts { ToastList }
import widgets/tooltips { Tooltips }
import ./commands { press_key }
import ./game
import ./saving/saves
import ./views/board { Board }
import ./views/brief { Brief }
import ./views/garden { Garden }
import ./views/greenhouse { GreenhouseControls }
import ./views/help { HelpButton }
import ./views/scoreboard { Scoreboard }
import ./views/share { ShareButton }
import ./views/shelf { Shelf }
import ./views/tools { Tools }

const config = site.Config { base: "./", wasm: ["site/src/rules/settle"] }

// So no other code can save over a puzzle's progress.
claim never uses Storage.set except [saves.store, saves.choose_coloring]

view Page() {
  <div class="page dark" on.keydown={press_key(event)}>
    <header class="masthead">
      <h1>"Cauliflower " <em>"made of"</em> " Cauliflowers"</h1>
      <HelpButton/>
      <ShareButton key={game.puzzle.origin.key()}/>
    </header>
    <Shelf/>
    <main>
      <Brief/>
      <Board/>
      <Tools/>
      <Garden/>
      if game.puzzle.has_target() {
        <Scoreboard score={game.score}/>
      } else {
        <GreenhouseControls/>
      }
    </main>
    <Tooltips/>
    <ToastList/>
  </div>
}
