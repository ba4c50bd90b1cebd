// A game in which a plant is covered with small copies of itself, and regrown from them.
import ./views/board { Board }
import ./views/garden { Garden }

view Page() {
  <div class="page dark">
    <header class="masthead">
      <h1>"Cauliflower " <em>"made of"</em> " Cauliflowers"</h1>
    </header>
    <main>
      <Board/>
      <Garden/>
    </main>
  </div>
}
