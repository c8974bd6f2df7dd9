// The tagged cards that have been found so far, and how each one stands.
import ../rules/game { Game }
import ../rules/tag_standing { fate }
import ../rules/yard { Spot }
import ../session
import ../words

pub view Tags(game: Game, lifted: Spot? = none) {
  if game.week.is_fetch() {
    <section class="panel tags" aria-label="Tagged cards" tabindex="-1">
      <h3>"Tagged cards"</h3>
      <ul>
        for i, card in game.week.tagged_by(game.day) key i {
          due = card.tag else continue
          <li
            class.settled={fate(game, card) is not none}
            class.fetched={fate(game, card) == :fetched}
          >
            <span class="due">{due.label}</span>
            <span>" " <b>{card.label()}</b> ": {words.whereabouts(game, card, lifted)}"</span>
            if session.button_for(card) is not none {
              <button
                class="small"
                aria-label="Get the {card.label()} tagged {due.label}"
                on.click={session.get(card)}
              >
                "Get it"
              </button>
            }
          </li>
        }
      </ul>
    </section>
  }
}
