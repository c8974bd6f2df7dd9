// Where each tagged card is, and what became of it. Nothing here changes a game: week.stet deals
// the tags, and game.stet makes the fetches.
import ./cards { Card }
import ./game { Game }
import ./lifted { lifted_card, shown_pile }
import ./stash { mouth_size }
import ./week { Day, Hour }
import ./yard { Spot }

pub type Fate = fetched | missed | stolen | tidied

// `under` is how many cards lie on it, which leaves out one that's lifted.
pub type Standing =
  | waiting
  | in_mouth
  | lifted(from: Spot)
  | buried(Spot, under: Int)
  | settled(Fate)

pub fn is_past_nightfall(game: Game, day: Day) -> Bool {
  Int(day) < Int(game.day) or (day == game.day and game.phase is not :daylight(_))
}

// A card shows its tag until that day's nightfall.
pub fn shown_tag(game: Game, card: Card) -> Day? {
  due = try card.tag
  if is_past_nightfall(game, due) { none } else { due }
}

// Whichever came first. A day's raid comes after its nightfall.
pub fn fate(game: Game, card: Card) -> Fate? {
  due = try card.tag
  if game.fetched.has(card) { return :fetched }
  if game.stash.tidied.has(card) { return :tidied }
  if game.nights.any(night => Int(night.day) < Int(due) and night.loot.has(card)) { return :stolen }
  if is_past_nightfall(game, due) { :missed } else { none }
}

// This is for a tagged card that has been found.
pub fn standing(game: Game, card: Card, lifted: Spot? = none) -> Standing {
  if fate(game, card) is some(outcome) { return :settled(outcome) }
  if game.stash.mouth.has(card) { return :in_mouth }
  if lifted_card(game, lifted) is some(out) and out.card == card { return :lifted(out.from) }
  for spot in Spot.all {
    pile = shown_pile(game, lifted, spot)
    if pile.find(card) is some(level) { return :buried(spot, pile.size - 1 - level) }
  }

  :waiting
}

// Today's card, if the digs that are left can still end with it in your mouth.
pub fn within_reach(game: Game) -> Card? {
  :daylight(hour) = game.phase else return none
  card = try game.week.wanted_on(game.day)
  match standing(game, card) {
    :waiting | :in_mouth | :lifted(_) => card
    :buried(_, under) => {
      // Each card down to it is dug up, and all that won't fit in your mouth have to be buried. The
      // deck is too small to fill the other holes.
      lifts = under + 1
      burials = max(game.stash.mouth.size + game.stash.finds.size + lifts - mouth_size, 0)
      if lifts + burials <= Hour.all.size - Int(hour) { card } else { none }
    }
    :settled(_) => none
  }
}
