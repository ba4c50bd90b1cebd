// The puzzle's name, and advice on how to begin.
import ../game

pub view Brief() {
  <header>
    <h2>{game.puzzle.title}</h2>
    <span id="par">"made of {game.puzzle.secret.size.with_noun("copy", "copies")} of itself"</span>
    <p id="tip">{game.puzzle.tip}</p>
  </header>
}
