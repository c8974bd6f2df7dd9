// A game as it's saved: how it began, and the moves since. Loading and undoing both replay those
// through the rules, so neither can reach a state that honest play couldn't.
import json { Json }
import ./game { Game, Move, after }
import ./neighbor { Neighbor }
import ./week { deal }

pub data Playthrough is Json {
  seed: Int,
  neighbor: Neighbor,
  is_fetch: Bool = false,
  moves: List<Move> = [],
}

pub fn Playthrough.start(self) -> Game {
  week = deal(@seed)
  Game(if @is_fetch { week.with_tags(@seed) } else { week }, @neighbor)
}

pub fn Playthrough.replay(self) -> Game {
  claim identical(result, after_all(@start(), @moves))

  var game = @start()
  for i, move in @moves {
    invariant identical(game, after_all(@start(), @moves[..i]))

    _ = game.play(move)
  }

  game
}

pub spec fn after_all(game: Game, moves: [Move]) -> Game {
  last = moves.last() else return game
  after(after_all(game, moves[..moves.size - 1]), last)
}

pub fn Playthrough.restarted(self) -> Playthrough { Playthrough { ..self, moves: [] } }

pub fn Playthrough.is_under_way(self) -> Bool { not @moves.is_empty() and @replay().phase != :over }

// Nothing is learned between dawn and bedtime, so that much can be taken back. A raid can't.
pub fn Playthrough.can_undo(self) -> Bool { @moves.last() is some(:dig(_, _) | :carry(_, _)) }

pub fn Playthrough.undo(edit self) {
  claim @moves.count(move => move == :sleep) == old @moves.count(move => move == :sleep)
  claim @seed == old @seed and @neighbor == old @neighbor and @is_fetch == old @is_fetch
  claim match (old @moves).last() {
    some(:sleep | :wake) | none => @moves == old @moves
    some(last) => @moves + [last] == old @moves
  }

  if @can_undo() { _ = @moves.pop() }
}

// So the cards, the clock, the diary and his clues are all as they were before that move.
pub proof fn undo_restores_the_game(before: Playthrough, move: Move) {
  require move is :dig(_, _) | :carry(_, _)
  claim move_then_undo(before, move).replay() == before.replay()
}

fn move_then_undo(take playthrough: Playthrough, move: Move) -> Playthrough {
  playthrough.moves.push(move)
  playthrough.undo()
  playthrough
}

test "any saved moves can be replayed" (saved: Playthrough) {
  expect saved.replay().nights.size <= saved.moves.count(move => move == :sleep)
}
