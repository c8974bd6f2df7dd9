// A midnight move takes two picks, and the game only changes at the second. In between, the first
// hole's top card is "lifted". The game still has it in that hole, but the page shows it in your
// mouth. A `lifted: Spot?` is always that hole, and this file says what follows from it.
import ./cards { Card }
import ./game { Game }
import ./yard { Spot }

pub data LiftedCard { card: Card, from: Spot }

pub fn lifted_card(game: Game, lifted: Spot?) -> LiftedCard? {
  from = try lifted
  LiftedCard { card: try game.stash.hole(from).cards.last(), from }
}

// Your mouth, with any lifted card in it.
pub fn shown_mouth(game: Game, lifted: Spot?) -> List<Card> {
  out = lifted_card(game, lifted) else return game.stash.mouth
  game.stash.mouth + [out.card]
}

// A hole's cards, without any that's lifted from it.
pub fn shown_pile(game: Game, lifted: Spot?, spot: Spot) -> [Card] {
  pile = game.stash.hole(spot).cards
  if lifted_card(game, lifted)?.from == spot { pile[..pile.size - 1] } else { pile[..] }
}
