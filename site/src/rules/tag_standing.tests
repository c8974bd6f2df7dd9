import random
import ./game { after }
import ./helpers {
  allowed_moves, bone, bone_in_reach, bone_stolen, fetch_game, idle_day, legendary_days,
  play_script,
}
import ./neighbor { Neighbor }
import ./week { deal }

fn standings(game: Game) -> List<Standing> {
  game.week.tagged_by(game.day).map(card => standing(game, card))
}

fn fates(game: Game) -> List<Fate> {
  game.week.tagged_by(game.day).filter_map(card => fate(game, card))
}

test "a card that's held all week is fetched once, at its own nightfall" {
  var game = fetch_game(idle_day.repeat(2) + "p5 p5 p5")
  expect game.points() == 0 and standings(game) == [:in_mouth, :settled(:tidied), :waiting]
  play_script(edit game, "p5")
  expect game.points() == 25
  play_script(edit game, "s . " + idle_day.repeat(4))
  expect game.points() == 25 and fates(game) == [:fetched, :tidied, :tidied, :tidied]
}

test "neither another bone nor another day's tag will do for a stolen bone" {
  var game = fetch_game(bone_stolen + idle_day + "p5 p5 p5 p5")
  expect game.stash.mouth == [Card { kind: :sock, tag: :sunday }, bone] and game.points() == 0
  play_script(edit game, "s . " + idle_day.repeat(3) + "p5 p5 p5")
  expect game.points() == 0
  play_script(edit game, "p5")
  expect game.points() == 25 and fates(game) == [:stolen, :fetched, :tidied, :tidied]
}

test "the fourth dig can dig up the card, which you keep, and he sees it like any other" {
  var game = fetch_game(bone_in_reach)
  expect game.points() == 6
  expect standings(game) == [:buried(:poppy, 0), :buried(:daisy, 1), :buried(:iris, 0)]
  play_script(edit game, "d1")
  expect game.points() == 31 and game.stash.mouth == [Card { kind: :bone, tag: :wednesday }]
  play_script(edit game, "s")
  expect game.nights[2].target == :poppy
}

test "a midnight move fetches nothing" {
  game = fetch_game(bone_in_reach + "p1 14")
  expect game.points() == 12 and fates(game) == [:missed]
}

test "a card that the fourth dig buries is missed" {
  game = fetch_game(idle_day.repeat(2) + "p5 p5 p5 q5")
  expect game.points() == 0 and fates(game) == [:missed, :tidied]
}

test "a later theft changes neither a fetch nor a miss" {
  (script, points, outcome) =
    each(("p5 q5 s", 0, Fate.missed), ("p5 p5 s . q5 p5 p5 p5 s", 25, Fate.fetched))
  game = fetch_game(idle_day.repeat(2) + "p5 p5 " + script)
  expect game.stash.stolen == [Card { kind: :bone, tag: :wednesday }]
  expect game.points() == points and fates(game)[0] == outcome
}

test "a whole week meets the same raids with fetch or without" {
  var game = fetch_game("", neighbor: :baron), plain = Game(deal(7), :baron), scores = List<Int>()
  for script in legendary_days {
    play_script(edit game, script + " .")
    play_script(edit plain, script + " .")
    scores.push(game.points())
  }

  expect scores == [0, 6, 41, 73, 110, 151, 229]
  expect game.stash.points() == 154 and game.fetch_points() == 75 and plain.points() == 154
  expect fates(game) == [:fetched, :fetched, :fetched, :missed]
  for week in [game, plain] {
    expect week.nights.map(night => night.target)
      == [:tulip, :poppy, :poppy, :clover, :poppy, :clover, :poppy]
  }
}

// Tries every way to spend the rest of the day, but for pretending at more than one hole.
fn can_be_fetched(game: Game) -> Bool {
  if game.phase is not :daylight(_) { return game.fetched.any(card => card.tag == game.day) }
  allowed_moves(game)
    .filter(move => move is not :dig(_, :pretend) or move == :dig(:iris, :pretend))
    .any(move => can_be_fetched(after(game, move)))
}

test "a card is within reach just when some way of digging would fetch it" {
  set_time_limit(120s)
  seed = each(0..24)
  var rng = random.new(seed), game = Game(deal(seed).with_tags(seed), :pepper)
  while rng.choice(allowed_moves(game)) is some(move) {
    if game.phase is :daylight(_) and game.week.wanted_on(game.day) is not none {
      expect (within_reach(game) is not none) == can_be_fetched(game)
    } else {
      expect within_reach(game) is none
    }

    expect game.play(move)
  }
}

// The model notes the first thing that befalls each tag, as it happens.
test "all week, the tags' fates and the score agree with a plain model" (
  seed: Int,
  neighbor: Neighbor,
) {
  var rng = random.new(seed), game = Game(deal(seed).with_tags(seed), neighbor)
  var model = Map<Day, Fate>()
  while rng.choice(allowed_moves(game)) is some(move) {
    expect game.play(move)
    if move is :dig(_, _) and game.diary.size == 4 {
      is_held = game.stash.mouth.any(card => card.tag == game.day)
      _ = model.get_or_insert(game.day, if is_held { :fetched } else { :missed })
    }

    for due in game.stash.stolen.filter_map(card => card.tag) {
      _ = model.get_or_insert(due, :stolen)
    }

    for due in game.stash.tidied.filter_map(card => card.tag) {
      _ = model.get_or_insert(due, :tidied)
    }

    expect game.points() == game.stash.points() + 25 * model.count((_, it) => it == :fetched)
    for card in game.week.tagged_by(game.day) {
      match standing(game, card) {
        :waiting => expect game.stash.finds.has(card)
        :in_mouth => expect game.stash.mouth.has(card)
        :buried(spot, under) => expect game.stash.hole(spot).cards.reversed()[under] == card
        :lifted(_) => panic("no card was lifted")
        :settled(_) => {}
      }

      expect fate(game, card) == model.get(card.tag else panic("it's tagged"))
    }
  }

  expect fates(game).size == 4
}
