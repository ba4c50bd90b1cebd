// The puzzle's name, and advice on how to go about it.
import icons { Icon }
import ../addresses { is_link_damaged }
import ../game

pub view Brief() {
  live par = game.puzzle.secret.size.with_noun("copy", "copies")

  <header>
    if is_link_damaged() {
      <p class="alert warning" role="alert">
        "That challenge's link is damaged, so ask for it again. Meanwhile, here's another plant."
      </p>
    }
    <div class="title">
      <h2>{game.puzzle.title}</h2>
      if game.puzzle.has_target() {
        <span>
          <span id="par">"made of {@par} of itself"</span>
          if game.puzzle.origin is :challenge(_, given) and given > 0 {
            " "<span id="given">"{given} given"</span>
          }
        </span>
      }
    </div>
    if game.puzzle.has_target() {
      <button class="small" aria-pressed={game.hint is not none} on.click={game.toggle_hint()}>
        <Icon name={icons.lightbulb}/>"Hint"
      </button>
    }
    <p id="tip" class.hint={game.hint is not none} aria-live="polite">
      {game.hint?.describe(game.copies) else game.puzzle.tip}
    </p>
  </header>
}
