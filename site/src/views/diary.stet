// What you did each day, and whether he saw it. That's enough to work out what he'll do.
import icons { Icon }
import ../rules/game { Entry, Game }
import ../rules/week { Day, Hour }
import ../session
import ../words
import ./help { Primer }

pub view Diary() {
  game = session.game

  <section class="panel diary" aria-label="Diary" tabindex="0">
    if game.nights.is_empty() { <Primer is_fetch={game.week.is_fetch()}/> }
    if game.phase != :raided {
      <h3>"Today"</h3>
      if game.diary.is_empty() {
        <p class="muted">"No digs yet."</p>
      }
      <Entries game={game} day={game.day} entries={game.diary}/>
    }
    for night in game.nights.reversed() key night.day.name {
      <h3>{night.day.label}</h3>
      <Entries game={game} day={night.day} entries={night.diary}/>
      <p class={if night.loot.is_empty() { "success" } else { "danger" }}>
        {words.describe_raid(game.neighbor, night)}
      </p>
    }
  </section>
}

pub view Entries(game: Game, day: Day, entries: [Entry]) {
  <ul>
    for i, entry in entries key i {
      <li>
        "{words.describe_entry(entry)} "
        if entry is :dug(_, _, true) { <span class="seen"><Icon name={icons.eye}/>"seen"</span> }
      </li>
      if i == Int(Hour.dusk) and words.describe_nightfall(game, day) is some(news) {
        <li><b>{news}</b></li>
      }
    }
  </ul>
}
