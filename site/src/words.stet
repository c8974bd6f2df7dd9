// What the page says about a game.
import ./rules/cards { Card }
import ./rules/game { Dig, Game, Refusal }
import ./rules/yard { Spot }

pub table excuse(refusal: Refusal) -> Str {
  :wrong_time   => "You can't do that now."
  :no_such_card => "You have no card there to bury."
  :mouth_full   => "Your mouth is full. It only holds two cards."
  :hole_full    => "That hole is full. Try another."
  :hole_empty   => "There's nothing in that hole."
  :same_hole    => "It's already there."
  :too_tired    => "You're too tired to move any more tonight."
}

pub fn dig_prompt(game: Game, dig: Dig) -> Text {
  match dig {
    :bury(slot) => "Pick a hole to bury the {game.stash.mouth[slot].label()}."
    :pretend => "Pick a hole to pretend at. Let him see you!"
    :unearth => "Pick a hole to dig up its top card."
  }
}

pub fn describe_pile(pile: [Card]) -> Text {
  if pile.is_empty() { return "empty" }
  pile.reversed().map(card => card.label()).join(" on ")
}

pub fn sight(is_watched: Bool) -> Str {
  if is_watched { "watched" } else { "hidden" }
}

// What a screen reader says for a hole.
pub fn describe_hole(game: Game, spot: Spot) -> Text {
  "{spot.label}, {sight(game.is_watched(spot))}: {describe_pile(game.stash.hole(spot).cards)}"
}
