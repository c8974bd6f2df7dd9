// The page, and the claims that cover every handler on it.
import icons { Icon }
import widgets/toasts
import ./best_scores
import ./keys
import ./saves
import ./session
import ./sound
import ./views/calendar { Calendar }
import ./views/diary { Diary }
import ./views/help { Help }
import ./views/new_week { Encores, LinkWarning, NewWeek }
import ./views/reveal { Reveal }
import ./views/sketch { Portrait }
import ./views/stage { Stage }
import ./views/tags { Tags }
import ./views/turn { Turn }
import ./words

// No handler saves the week without first looking for another tab's moves, or has another way to.
claim before saves.save() { saves.catch_up returned false }
claim never uses Storage.set except [saves.save, best_scores.note, sound.toggle]

var is_choosing_week = false
var is_reading_help = false

view Page() {
  <main on.keydown={keys.press(event)}>
    <TopBar/>
    <LinkWarning/>
    if session.game.phase == :over {
      <Reveal game={session.game}><Encores on.new_week={@is_choosing_week = true}/></Reveal>
    } else {
      <div class="table">
        <Stage/>
        <aside><Turn/><Tags game={session.game} lifted={session.lifted}/><Rival/><Diary/></aside>
      </div>
    }
    if @is_choosing_week { <NewWeek on.close={@is_choosing_week = false}/> }
    if @is_reading_help { <Help on.close={@is_reading_help = false}/> }
    <toasts.ToastList/>
  </main>
}

view TopBar() {
  <header class="top">
    <h1>"Bury It Again"</h1>
    <Calendar/>
    <p class="score"><strong>"{session.game.points()}"</strong>" points"</p>
    <div class="tools">
      <button class="ghost" aria-label="How to play" on.click={@is_reading_help = true}>
        <Icon name={icons.book_open}/><span>"How to play"</span>
      </button>
      <button class="ghost" aria-label="New week" on.click={@is_choosing_week = true}>
        <Icon name={icons.paw_print}/><span>"New week"</span>
      </button>
      <button
        class="ghost"
        aria-label={if sound.is_on { "Mute" } else { "Unmute" }}
        on.click={sound.toggle()}
      >
        if sound.is_on { <Icon name={icons.volume_2}/> } else { <Icon name={icons.volume_x}/> }
      </button>
    </div>
  </header>
}

view Rival() {
  neighbor = session.game.neighbor

  <section class="panel rival">
    <Portrait neighbor={neighbor}/>
    <div>
      <h2>"{neighbor.label}, next door"</h2>
      <p>"{words.habit(neighbor)} He raids the hole that he thinks is fullest."</p>
    </div>
  </section>
}
