// The week's end: your score, and his mental map beside the truth, night by night.
import browser
import widgets/tabs
import ../picture/brush { Brush }
import ../picture/maps
import ../rules/game { Game }
import ../rules/ranks
import ../rules/week_end { Chapter, chapters, compare }
import ../rules/yard { Spot }
import ../words
import ./diary { Entries }
import ./tags { Tags }

type Side = mental | truth

pub view Reveal(game: Game, children: view()) {
  var chapter = Chapter.ending

  <div class="reveal">
    <Verdict game={game}>children()</Verdict>
    <Tags game={game}/>
    <tabs.Tabs
      id="nights"
      aria-label="Nights"
      items={chapters()}
      selected={@chapter}
      on.select={@chapter = value}
    >
      view label(tab) {
        if tab is :night(day) { {day.short_label()} } else { "End" }
      }
    </tabs.Tabs>
    <tabs.Panel id="nights">
      <div class="sides">
        for side in Side.all { <Picture game={game} chapter={@chapter} side={side}/> }
      </div>
      <Story game={game} chapter={@chapter}/>
    </tabs.Panel>
  </div>
}

view Verdict(game: Game, children: view()) {
  (points, is_fetch) = (game.points(), game.week.is_fetch())
  rank = ranks.rank_for(points, is_fetch)

  <section class="panel verdict" tabindex="-1" autofocus>
    <div class="medal">"{points}"</div>
    <div>
      <h2>{rank.label}</h2>
      if is_fetch {
        <p>
          <b>"{game.stash.points()} points for sets, and {game.fetch_points()} for fetches."</b>
        </p>
      }
      <p>{words.summary(game)}</p>
      if rank.next() is some(next) {
        <p class="muted">"{next.label} starts at {next.least(is_fetch)} points."</p>
      }
    </div>
    children()
  </section>
}

view Picture(game: Game, chapter: Chapter, side: Side) {
  live comparison = compare(game, chapter)

  fn keep_drawn(canvas: HTMLCanvasElement) {
    brush = Brush { pen: canvas.get_context("2d") else return }
    loop {
      match side {
        :mental => maps.draw_mental_map(brush, @comparison, game.neighbor)
        :truth => maps.draw_truth(brush, @comparison, game.neighbor)
      }

      await Window.wait_for(["resize"])
    }
  }

  <figure class="side-{side.name}">
    <figcaption>
      if side == :mental { "What {game.neighbor.label} thought" } else { "The truth" }
    </figcaption>
    // The key is all that's drawn, so the canvas starts over whenever any of that changes.
    <canvas
      key={(@comparison, game.neighbor)}
      aria-hidden="true"
      on.mount={await keep_drawn(element)}
    ></canvas>
    <ul>
      for spot in Spot.all {
        pile = @comparison.holes[Int(spot)].cards
        <li>
          "{spot.label} "
          match side {
            :mental => <strong>{words.fraction(@comparison.map.at(spot).quarters)}</strong>
            :truth => <strong title={words.describe_pile(game, pile)}>"{pile.size}"</strong>
          }
        </li>
      }
    </ul>
  </figure>
}

view Story(game: Game, chapter: Chapter) {
  <div class="story">
    if chapter is :night(day) and game.nights.get(Int(day)) is some(night) {
      <p>"{words.describe_raid(game.neighbor, night)} {words.motive(night).story}"</p>
      <Entries game={game} day={day} entries={night.diary}/>
    } else {
      <p>"This is how the week ended. Pick a night to see both maps just before his raid."</p>
    }
  </div>
}
