import ./session
import ./views/calendar { Calendar }
import ./views/diary { Diary }
import ./views/reveal { Reveal }
import ./views/sketch { Portrait }
import ./views/stage { Stage }
import ./views/turn { Turn }
import ./words

view Page() {
  <main>
    <header class="top">
      <h1>"Bury It Again"</h1>
      <Calendar/>
      <p class="score"><strong>"{session.game.stash.points()}"</strong>" points"</p>
    </header>
    if session.game.phase == :over {
      <Reveal game={session.game}/>
    } else {
      <div class="table">
        <Stage/>
        <aside><Turn/><Rival/><Diary/></aside>
      </div>
    }
  </main>
}

view Rival() {
  neighbor = session.game.neighbor

  <section class="panel rival">
    <Portrait neighbor={neighbor}/>
    <div>
      <h2>"{neighbor.label}, next door"</h2>
      <p>"{words.habit(neighbor)} He raids the hole that he thinks is fullest."</p>
    </div>
  </section>
}
