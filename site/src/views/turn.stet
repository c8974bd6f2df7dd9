// The panel that says what to do now, with the cards in your mouth.
import icons { Icon }
import ../rules/game { Dig }
import ../rules/stash { mouth_size }
import ../rules/week { Hour }
import ../session
import ../words
import ./sketch { Thing }

pub view Turn() {
  <section class="panel turn">
    if session.game.phase is :daylight(hour) {
      <h2>
        "{session.game.day.label} {hour.name} "
        <small>"dig {Int(hour) + 1} of {Hour.all.size}"</small>
      </h2>
      <Prompt text={words.dig_prompt(session.game, session.tool)}/>
      <Mouth/>
      <div class="choices">
        <Tool dig={:pretend}><Icon name={icons.venetian_mask}/>"Pretend"</Tool>
        <Tool dig={:unearth}><Icon name={icons.shovel}/>"Dig up"</Tool>
      </div>
    }
  </section>
}

view Prompt(text: Str) {
  <p role="status" class.danger={session.refusal is not none}>
    if session.refusal is some(refusal) { {words.excuse(refusal)} } else { {text} }
  </p>
}

view Tool(dig: Dig, children: view(), ...button) {
  <button aria-pressed={session.tool == dig} on.click={session.choose(dig)} ...>children()</button>
}

view Mouth() {
  <div class="cards">
    <div class="mouth" role="group" aria-label="In your mouth">
      <h3>"In your mouth"</h3>
      for slot in 0..mouth_size {
        if session.game.stash.mouth.get(slot) is some(card) {
          <Tool dig={:bury(slot)} class="face {card.kind.name}" class.golden={card.is_golden}>
            <Thing card={card}/>{card.label()}
          </Tool>
        } else {
          <div class="face vacant"></div>
        }
      }
    </div>
    if not session.game.stash.finds.is_empty() {
      <div class="waiting" role="group" aria-label="Up next">
        <h3>"Up next"</h3>
        for i, card in session.game.stash.finds key i {
          <div class="find {card.kind.name}" class.golden={card.is_golden}>
            <Thing card={card}/><span class="sr-only">{card.label()}</span>
          </div>
        }
      </div>
    }
  </div>
}
