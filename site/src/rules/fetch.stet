// How each tag stands. Nothing here changes a game.
import ./cards { Card }
import ./game { Game }
import ./week { Day }
import ./yard { Spot }

pub type Fate = fetched | missed | stolen | tidied

// `under` is how many cards lie on it.
pub type Standing = waiting | in_mouth | buried(Spot, under: Int) | settled(Fate)

pub fn is_past_nightfall(game: Game, day: Day) -> Bool {
  Int(day) < Int(game.day) or (day == game.day and game.phase is not :daylight(_))
}

// A card shows its tag until that day's nightfall.
pub fn shown_tag(game: Game, card: Card) -> Day? {
  due = try card.tag
  if is_past_nightfall(game, due) { none } else { due }
}

// Whichever came first. A day's raid comes after its nightfall.
pub fn fate(game: Game, card: Card) -> Fate? {
  due = try card.tag
  if game.fetched.has(card) { return :fetched }
  if game.stash.tidied.has(card) { return :tidied }
  if game.nights.any(night => Int(night.day) < Int(due) and night.loot.has(card)) { return :stolen }
  if is_past_nightfall(game, due) { :missed } else { none }
}

// This is for a tagged card that has been found.
pub fn standing(game: Game, card: Card) -> Standing {
  if fate(game, card) is some(outcome) { return :settled(outcome) }
  if game.stash.mouth.has(card) { return :in_mouth }
  for spot in Spot.all {
    pile = game.stash.hole(spot).cards
    if pile.find(card) is some(level) { return :buried(spot, pile.size - 1 - level) }
  }

  :waiting
}
