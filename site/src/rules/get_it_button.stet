// What a press of a tagged card's "Get it" button does. Nothing here changes a game.
import ./cards { Card }
import ./game { Game, Refusal, after, allows, carries_in }
import ./secrecy { look_alike }
import ./stash { copies_in }
import ./tag_standing { fate, standing }
import ./week { Day }
import ./yard { Spot }

// A move names only a hole, but a press names a card, so another card can be in its way.
pub type Obstacle = covered | under_lifted

pub type Press = dig_up(Spot) | lift(Spot) | refused(Refusal) | blocked(Obstacle)

// This is none if the card has no button.
pub fn press_for(game: Game, card: Card, lifted: Spot?) -> Press? {
  if game.phase is :raided | :over { return none }
  :buried(spot, under) = standing(game, card, lifted: lifted) else return none
  if game.lift_refusal(spot) is some(why) { return :refused(why) }

  // A hole only gives up its top card, and a card that's lifted from it would go back on top.
  if under > 0 { return :blocked(:covered) }
  if lifted == spot { return :blocked(:under_lifted) }
  if game.phase is :daylight(_) { :dig_up(spot) } else { :lift(spot) }
}

pub proof fn a_press_gets_that_very_card(game: Game, card: Card, lifted: Spot?, to: Spot) {
  spec press = press_for(game, card, lifted)
  claim if press is some(:dig_up(spot)) {
    allows(game, :dig(spot, :unearth))
      and after(game, :dig(spot, :unearth)).stash.mouth == game.stash.mouth + [card]
  }

  // The lifted card can go to any other hole that has room.
  claim if press is some(:lift(spot)) { game.stash.hole(spot).cards.last() == card }
  claim if press is some(:lift(spot)) and to != spot and game.stash.hole(to).cards.size < 7 {
    allows(game, :carry(spot, to))
      and after(game, :carry(spot, to)).stash.hole(to).cards.last() == card
  }
}

pub proof fn a_press_looks_like_a_pretend_dig(game: Game, card: Card, lifted: Spot?, to: Spot) {
  spec press = press_for(game, card, lifted)
  claim if press is some(:dig_up(spot)) {
    look_alike(after(game, :dig(spot, :unearth)), after(game, :dig(spot, :pretend)))
  }

  // At midnight he learns nothing, even once the card has been put down.
  claim if game.phase is :midnight(_) { press is not some(:dig_up(_)) }
  claim if press is some(:lift(spot)) { after(game, :carry(spot, to)).clues == game.clues }
}

// No two finds share a tag, so in a week that was dealt there's one copy of a tagged card.
pub proof fn a_fair_press_is_never_refused(
  game: Game,
  card: Card,
  due: Day,
  spot: Spot,
  lifted: Spot?,
) {
  require card.tag == due and game.stash.copies(card) == 1
  require game.stash.hole(spot).cards.last() == card and lifted != spot
  require game.stash.mouth.size < 2

  spec press = press_for(game, card, lifted)
  claim if game.phase is :daylight(_) and Int(game.day) <= Int(due) { press == some(:dig_up(spot)) }
  claim if game.phase is :midnight(_) and Int(game.day) < Int(due) and carries_in(game.diary) < 2 {
    press == some(:lift(spot))
  }

  // The one copy is on top of this pile, so it can't be anywhere else.
  spec pile = game.stash.hole(spot).cards
  prove copies_in(pile, card) == 1
  prove pile.find(card) == pile.size - 1
  prove every other: Spot { other == spot or not game.stash.hole(other).cards.has(card) }
  prove not game.stash.mouth.has(card) and not game.stash.tidied.has(card)
  prove not game.stash.stolen.has(card)
  prove every night in game.nights { not night.loot.has(card) }
  prove if fate(game, card) is none { standing(game, card, lifted: lifted) == :buried(spot, 0) }
}
