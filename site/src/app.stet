import ./session
import ./views/stage { Stage }
import ./views/turn { Turn }

view Page() {
  <main>
    <header class="top">
      <h1>"Bury It Again"</h1>
      <p class="score"><strong>"{session.game.stash.points()}"</strong>" points"</p>
    </header>
    <div class="table">
      <Stage/>
      <aside><Turn/></aside>
    </div>
  </main>
}
