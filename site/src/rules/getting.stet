// What a press of a tagged card's "Get it" button does. Nothing here changes a game.
import ./cards { Card }
import ./fetch { standing }
import ./game { Game, Refusal }
import ./yard { Spot }

pub type Press = dig_up(Spot) | lift(Spot) | refused(Refusal)

// This is none if the card has no button. `lifted` is the hole whose top card is lifted already.
pub fn press_for(game: Game, card: Card, lifted: Spot?) -> Press? {
  if game.phase is :raided | :over { return none }
  :buried(spot, under) = standing(game, card) else return none
  if lifted == spot and under == 0 { return none }
  if game.lift_refusal(spot) is some(why) { return :refused(why) }

  // A hole only gives up its top card, and a card that's lifted from it would go back on top.
  if lifted == spot and under == 1 { return :refused(:under_lifted) }
  if under > 0 { return :refused(:covered) }
  if game.phase is :daylight(_) { :dig_up(spot) } else { :lift(spot) }
}
