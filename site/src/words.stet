// What the page says about a game.
import ./rules/cards { Card }
import ./rules/game { Dig, Entry, Game, Night, Refusal, points_per_fetch }
import ./rules/get_it_button { Obstacle }
import ./rules/lifted { LiftedCard, lifted_card }
import ./rules/neighbor { Neighbor }
import ./rules/tag_standing { Fate, fate, is_past_nightfall, shown_tag, standing, within_reach }
import ./rules/week { Day, Hour }
import ./rules/yard { Spot }

pub table excuse(refusal: Refusal) -> Str {
  :wrong_time   => "You can't do that now."
  :no_such_card => "You have no card there to bury."
  :mouth_full   => "Your mouth is full. It only holds two cards."
  :hole_full    => "That hole is full. Try another."
  :hole_empty   => "There's nothing in that hole."
  :same_hole    => "It's already there."
  :too_tired    => "You're too tired to move any more tonight."
}

pub table describe_obstacle(obstacle: Obstacle) -> Str {
  :covered      => "That card is covered. Only a hole's top card can come out."
  :under_lifted => "The card that you've lifted would go back on top of that one."
}

fn name_card(game: Game, card: Card) -> Text {
  if shown_tag(game, card) is some(due) {
    "{card.label()} tagged {due.label}"
  } else {
    card.label()
  }
}

pub fn dig_prompt(game: Game, dig: Dig) -> Text {
  is_last_chance = game.phase == :daylight(:dusk) and not game.stash.finds.is_empty()
  instruction(game, dig) + if is_last_chance { " Finds still waiting will be lost." } else { "" }
}

fn instruction(game: Game, dig: Dig) -> Text {
  match dig {
    :bury(slot) => "Pick a hole to bury the {name_card(game, game.stash.mouth[slot])}."
    :pretend => "Pick a hole to pretend at. Let him see you!"
    :unearth => "Pick a hole to dig up its top card."
  }
}

pub fn describe_pile(game: Game, pile: [Card]) -> Text {
  if pile.is_empty() { return "empty" }
  pile.reversed().map(card => name_card(game, card)).join(" on ")
}

pub fn sight(is_watched: Bool) -> Str {
  if is_watched { "watched" } else { "hidden" }
}

// What a screen reader says for a hole.
pub fn describe_hole(game: Game, spot: Spot) -> Text {
  pile = describe_pile(game, game.stash.hole(spot).cards)
  "{spot.label}, {sight(game.is_watched(spot))}: {pile}"
}

// A hole's eyes for the rest of the day, for a screen reader. There are none at night.
pub fn forecast(game: Game, spot: Spot) -> Text {
  :daylight(now) = game.phase else return ""
  hours = Hour.all[Int(now)..].map(hour => {
    time = if hour == now {
      "now"
    } else if hour == :dusk {
      "at dusk"
    } else {
      "in the {hour.name}"
    }

    "{sight(game.week.is_watched_at(game.day, hour, spot))} {time}"
  })

  "{spot.label} is {hours.join(", ")}."
}

table describe_fate(outcome: Fate) -> Str {
  :fetched => "fetched"
  :missed  => "missed"
  :stolen  => "stolen"
  :tidied  => "tidied away"
}

pub fn whereabouts(game: Game, card: Card, lifted: Spot?) -> Text {
  match standing(game, card, lifted: lifted) {
    :waiting => "waiting"
    :in_mouth => "in your mouth"
    :lifted(from) => "lifted from {from.label}"
    :buried(spot, 0) => "in {spot.label}, on top"
    :buried(spot, under) => "in {spot.label}, under {under.with_noun("card", "cards")}"
    :settled(outcome) => describe_fate(outcome)
  }
}

pub fn reminder(game: Game) -> Text? {
  "Fetch! Have the {name_card(game, try within_reach(game))} in your mouth at nightfall."
}

// The fetch or the miss, if this day had one.
pub fn describe_nightfall(game: Game, day: Day) -> Text? {
  if not is_past_nightfall(game, day) { return none }
  card = try game.week.wanted_on(day)
  match try fate(game, card) {
    :fetched => "Fetched the {card.label()}, for {points_per_fetch} points."
    :missed => "Missed the {card.label()}."
    gone => "Missed the {card.label()}, which was {describe_fate(gone)}."
  }
}

pub fn midnight_prompt(game: Game, lifted: Spot?) -> Text {
  if lifted_card(game, lifted) is some(LiftedCard { card, from }) {
    return "Where should the {name_card(game, card)} go? Pick {from.label} again to put it back."
  }

  if game.phase == :midnight(0) { return "That's all for tonight. Did you fool him?" }
  if not game.stash.has_room() {
    return "With your mouth full, you can't move anything tonight."
  }

  "He can't see you now. Pick a hole to move its top card, or go to sleep."
}

pub fn describe_loot(loot: [Card]) -> Text {
  match loot {
    [] => "found nothing"
    [first, second] if first.label() == second.label() => "stole two {first.label()}s"
    else => "stole " + loot.map(card => "a {card.label()}").join(" and ")
  }
}

pub fn describe_raid(neighbor: Neighbor, night: Night) -> Text {
  "{neighbor.label} raided {night.target.label} and {describe_loot(night.loot)}."
}

pub fn raid_news(game: Game, night: Night) -> Text {
  left = game.stash.hole(night.target).cards.size
  raid = describe_raid(game.neighbor, night)
  if left > 0 { "{raid} He saw {left} more down there!" } else { raid }
}

pub fn describe_entry(entry: Entry) -> Text {
  match entry {
    :dug(spot, :buried(card), _) => "Buried a {card.label()} at {spot.label}"
    :dug(spot, :pretended, _) => "Pretended at {spot.label}"
    :dug(spot, :unearthed(card), _) => "Dug up a {card.label()} at {spot.label}"
    :carried(card, from, to) => "Moved a {card.label()}, {from.label} to {to.label}"
  }
}

pub table habit(neighbor: Neighbor) -> Str {
  :biscuit => "A scatterbrain. Overnight he forgets half of what he knew."
  :pepper  => "A bookkeeper. The digs that he sees add up from day to day."
  :baron   => "A skeptic. Once a hole disappoints him, digs there count for less."
}

pub fn summary(game: Game) -> Text {
  fooled = game.nights.count(night => night.loot.is_empty())
  stolen = game.stash.stolen.size.with_noun("card", "cards")
  "You fooled {game.neighbor.label} on {fooled} of {game.nights.size} nights, and he stole {stolen}."
}

pub fn fraction(quarters: Int) -> Text {
  part = ["", "¼", "½", "¾"][quarters % 4]
  if 0 < quarters < 4 { part } else { "{quarters / 4}{part}" }
}

expect [0, 1, 4, 6, 11].map(quarters => fraction(quarters)) == ["0", "¼", "1", "1½", "2¾"]

pub table Motive | story: Str {
  fullest        | "It was the fullest hole on his map."
  tie            | "His best hunches were tied, and this one had the freshest clue."
  no_hunch       | "With no hunch at all, he tried the hole that he'd ignored for longest."
}

pub fn motive(night: Night) -> Motive {
  best = night.map.at(night.target).quarters
  if best == 0 { return :no_hunch }
  if night.map.hunches.count(hunch => hunch.quarters == best) > 1 { :tie } else { :fullest }
}
