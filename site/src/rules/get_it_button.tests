import random
import ./helpers { allowed_moves, bone_in_reach, fetch_game }
import ./neighbor { Neighbor }
import ./week { deal }

// What each line's button would do, in yard 7.
fn presses(script: Str, lifted: Spot? = none) -> List<Press?> {
  game = fetch_game(script)
  game.week.tagged_by(game.day).map(card => press_for(game, card, lifted))
}

test "by day, a card on top is dug up whatever its day, and one that's covered stays" {
  expect presses(bone_in_reach)
    == [some(:dig_up(:poppy)), some(:blocked(:covered)), some(:dig_up(:iris))]
}

test "a card that's held, missed or asleep in its hole has no button" {
  expect presses(each("", "q1 q2 q5 p4 s")) == [none]
  expect presses(bone_in_reach + "p1")[0] is none
}

test "a press needs room in your mouth, and at midnight a move" {
  expect presses(each("q1", "q1 p4 p4 p4")) == [some(:refused(:mouth_full))]
  expect presses("q1 q2 q5 p4 13") == [some(:lift(:clover))]
  expect presses("q1 q2 q5 p4 13 31") == [some(:refused(:too_tired))]
}

test "a lifted card is only in the way if it came from the same hole" {
  expect presses("q1 q2 q5 p4", lifted: :iris) == [some(:lift(:poppy))]
  expect presses("q1 q2 q5 p4", lifted: :poppy) == [none]
  expect presses("q1 q1 q5 p4", lifted: :poppy) == [some(:blocked(:under_lifted))]
  expect presses("q1 q1 q1 p4", lifted: :poppy) == [some(:blocked(:covered))]
}

// The model tries every move that's allowed, and sees which hole's would take this card.
fn hole_that_gives(game: Game, card: Card) -> Spot? {
  for move in allowed_moves(game) {
    var later = game
    expect later.play(move)
    match (move, later.diary.last()) {
      (:dig(spot, _), some(:dug(_, :unearthed(taken), _))) if taken == card => return spot
      (:carry(spot, _), some(:carried(taken, _, _))) if taken == card => return spot
      else => {}
    }
  }

  none
}

test "until its nightfall, a press takes a card just when some one move could" {
  set_time_limit(120s)
  seed = each(0..16)
  var rng = random.new(seed), game = Game(deal(seed).with_tags(seed), Neighbor.all[seed % 3])
  while rng.choice(allowed_moves(game)) is some(move) {
    for card in game.week.tagged_by(game.day) {
      taken_from = match press_for(game, card, none) {
        some(:dig_up(spot)) | some(:lift(spot)) => some(spot)
        else => none
      }

      is_settled = standing(game, card) is :settled(_)
      expect taken_from == if is_settled { none } else { hole_that_gives(game, card) }
    }

    expect game.play(move)
  }
}
