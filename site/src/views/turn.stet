// The panel that says what to do now, with the cards in your mouth.
import icons { Icon }
import ../rules/cards { Card }
import ../rules/game { Dig }
import ../rules/stash { mouth_size }
import ../rules/tag_standing { shown_tag }
import ../rules/week { Hour }
import ../session
import ../words
import ./sketch { Thing }

pub view Turn() {
  <section class="panel turn" tabindex="-1">
    match session.game.phase {
      :daylight(hour) => <Daylight hour={hour}/>
      :midnight(_) if session.is_raid_playing => <Asleep/>
      :midnight(moves_left) => <Midnight moves_left={moves_left}/>
      :raided => <Raided/>
      :over => {}  // The page shows the week's end in place of this panel.
    }
  </section>
}

view Daylight(hour: Hour) {
  <h2>
    "{session.game.day.label} {hour.name} " <small>"dig {Int(hour) + 1} of {Hour.all.size}"</small>
  </h2>
  <Prompt text={words.dig_prompt(session.game, session.tool)} note={words.reminder(session.game)}/>
  <Mouth/>
  <div class="choices">
    <Tool dig={:pretend}><Icon name={icons.venetian_mask}/>"Pretend"</Tool>
    <Tool dig={:unearth}><Icon name={icons.shovel}/>"Dig up"</Tool>
    <Undo/>
  </div>
}

view Midnight(moves_left: Int) {
  <h2>"Midnight " <small>"{moves_left.with_noun("move", "moves")} left"</small></h2>
  <Prompt
    text={words.midnight_prompt(session.game, session.lifted)}
    note={words.describe_nightfall(session.game, session.game.day)}
  />
  <Mouth/>
  <div class="choices">
    <button class="primary" on.click={session.play(:sleep)}>
      <Icon name={icons.moon}/>"Go to sleep"
    </button>
    <Undo/>
  </div>
}

view Asleep() {
  <h2>"Shh…"</h2>
  <Prompt text="Something is squeezing through the fence."/>
}

view Raided() {
  night = session.game.nights.last() else return

  <h2>
    if night.loot.is_empty() { "Fooled him!" } else { "Robbed!" }
  </h2>
  <Prompt text={words.raid_news(session.game, night)}/>
  <div class="cards">
    <div class="mouth" role="group" aria-label="In his mouth">
      <h3>"In his mouth"</h3>
      for slot in 0..mouth_size { <Face held={night.loot.get(slot)}/> }
    </div>
  </div>
  <div class="choices">
    <button class="primary" autofocus on.click={session.play(:wake)}>
      <Icon name={icons.sunrise}/>
      if session.game.day == :sunday { "See what he was thinking" } else { "Wake up" }
    </button>
  </div>
}

view Undo() {
  <button
    class="undo"
    aria-label="Undo"
    title="Undo"
    disabled={not session.can_undo}
    on.click={session.undo()}
  >
    <Icon name={icons.undo_2}/>
  </button>
}

// A place in a dog's mouth. If it has a card and a `dig`, it's the button that chooses that dig.
view Face(held: Card?, dig: Dig? = none) {
  if held is some(card) {
    if dig is some(tool) {
      <Tool dig={tool} class="face {card.kind.name}" class.golden={card.is_golden}>
        <Front card={card}/>
      </Tool>
    } else {
      <div class="face {card.kind.name}" class.golden={card.is_golden}><Front card={card}/></div>
    }
  } else {
    <div class="face vacant"></div>
  }
}

view Front(card: Card) {
  <Thing card={card}/>{card.label()}<Tag card={card}/>
}

view Tag(card: Card) {
  due = shown_tag(session.game, card) else return

  <span class="tag" aria-hidden="true">{due.short_label()}</span>
  <span class="sr-only">" tagged {due.label}"</span>
}

view Prompt(text: Str, note: Text? = none) {
  <p id={session.prompt_id} role="status" class.danger={session.excuse is not none}>
    if note is some(news) { <b>"{news} "</b> }
    if session.excuse is some(excuse) { {excuse} } else { {text} }
  </p>
}

view Tool(dig: Dig, children: view(), ...button) {
  <button aria-pressed={session.tool == dig} on.click={session.choose(dig)} ...>children()</button>
}

view Mouth() {
  can_bury = session.game.phase is :daylight(_)

  <div class="cards">
    <div class="mouth" role="group" aria-label="In your mouth">
      <h3>"In your mouth"</h3>
      for slot in 0..mouth_size {
        <Face held={session.mouth.get(slot)} dig={if can_bury { :bury(slot) } else { none }}/>
      }
    </div>
    if not session.game.stash.finds.is_empty() {
      <div class="waiting" role="group" aria-label="Up next">
        <h3>"Up next"</h3>
        for i, card in session.game.stash.finds key i {
          <div class="find {card.kind.name}" class.golden={card.is_golden}>
            <Thing card={card}/><span class="sr-only">{card.label()}</span><Tag card={card}/>
          </div>
        }
      </div>
    }
  </div>
}
