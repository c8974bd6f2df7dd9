// What a player would rightly complain of, if it ever happened. Nothing here runs.
import ./game { Game, Move, carries_in }
import ./neighbor { Clue, Neighbor }
import ./yard { Spot }

pub proof fn you_are_never_stuck(game: Game, spot: Spot) {
  claim if game.phase is :daylight(_) { game.refusal(:dig(spot, :pretend)) is none }
  claim if game.phase is :midnight(_) { game.refusal(:sleep) is none }
  claim if game.phase == :raided { game.refusal(:wake) is none }
}

pub proof fn a_fair_dig_is_never_refused(game: Game, spot: Spot, slot: Int) {
  require game.phase is :daylight(_)

  spec held = game.stash.mouth.size
  spec buried = game.stash.hole(spot).cards.size
  claim (game.refusal(:dig(spot, :bury(slot))) is none) == (0 <= slot < held and buried < 7)
  claim (game.refusal(:dig(spot, :unearth)) is none) == (held < 2 and buried > 0)
}

pub proof fn a_fair_midnight_move_is_never_refused(game: Game, from: Spot, to: Spot) {
  require game.phase is :midnight(_)

  spec is_fair = carries_in(game.diary) < 2
    and game.stash.mouth.size < 2
    and from != to
    and game.stash.hole(from).cards.size > 0
    and game.stash.hole(to).cards.size < 7
  claim (game.refusal(:carry(from, to)) is none) == is_fair
}

pub proof fn no_move_is_made_out_of_turn(game: Game, move: Move) {
  require game.refusal(move) is none
  claim match move {
    :dig(_, _) => game.phase is :daylight(_)
    :carry(_, _) | :sleep => game.phase is :midnight(_)
    :wake => game.phase == :raided
  }
}

// While he has any hunch, he won't raid a hole that he has neither seen dug nor raided before.
pub proof fn a_secret_hole_is_safe_behind_a_decoy(
  neighbor: Neighbor,
  clues: [Clue],
  secret: Spot,
  decoy: Spot,
) {
  require not clues.any(clue => clue.spot() == secret)
  require neighbor.mental_map(clues).at(decoy).quarters > 0
  claim neighbor.mental_map(clues).target() != secret
}

// So any dig that he has seen since his last raid, even a bluff, keeps him from your secret holes.
pub proof fn a_bluff_in_his_sight_is_a_decoy(
  neighbor: Neighbor,
  clues: [Clue],
  secret: Spot,
  bluff: Spot,
) {
  require clues.last() == some(Clue.saw_dig(bluff))
  require not clues.any(clue => clue.spot() == secret)
  claim neighbor.mental_map(clues).target() != secret
}
