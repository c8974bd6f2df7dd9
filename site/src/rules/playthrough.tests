import random
import ./helpers { allowed_moves }

// The model keeps a copy of the game from before each move since dawn.
test "all week, undoing and reloading agree with keeping copies of the game" (
  seed: Int,
  neighbor: Neighbor,
  is_fetch: Bool,
) {
  var rng = random.new(seed), playthrough = Playthrough { seed, neighbor, is_fetch }
  week = if is_fetch { deal(seed).with_tags(seed) } else { deal(seed) }
  var game = Game(week, neighbor), copies = List<Game>()
  while rng.choice(allowed_moves(game)) is some(move) {
    if rng.below(4) == 0 {
      playthrough.undo()
      if copies.pop() is some(earlier) { game = earlier }
    } else {
      if move is :sleep | :wake { copies.clear() } else { copies.push(game) }
      expect game.play(move)
      playthrough.moves.push(move)
    }

    expect playthrough.can_undo() == not copies.is_empty()
    expect json.decode<Playthrough>(json.encode(playthrough)).replay() == game
  }

  expect game.phase == :over
}
