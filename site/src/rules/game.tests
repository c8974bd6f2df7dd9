import ./helpers { ball, bone, handmade_week, play_all }

// The sock is in Clover unseen. He saw the bone and the ball go into Iris, and a bluff at Tulip.
fn first_midnight() -> Game {
  var game = Game(handmade_week(), :pepper)
  play_all(edit game, [
    :dig(:clover, :bury(0)), :dig(:iris, :bury(0)), :dig(:iris, :bury(0)), :dig(:tulip, :pretend),
  ])
  game
}

test "he learns of the digs in his sight, and raids the busiest hole" {
  var game = first_midnight()
  expect game.clues == [:saw_dig(:iris), :saw_dig(:iris), :saw_dig(:tulip)]
  expect game.play(:sleep)
  expect game.stash.stolen == [ball, bone]
  expect game.nights[0].holes[4].cards == [bone, ball]
}

test "two midnight moves leave him an empty hole, and there's no third" {
  var game = first_midnight()
  expect game.refusal(:carry(:iris, :iris)) == :same_hole
  expect game.refusal(:carry(:poppy, :iris)) == :hole_empty
  expect game.refusal(:dig(:iris, :pretend)) == :wrong_time
  play_all(edit game, [:carry(:iris, :poppy), :carry(:iris, :poppy)])
  expect game.refusal(:carry(:clover, :poppy)) == :too_tired
  expect game.play(:sleep)
  expect game.nights[0].target == :iris and game.stash.stolen == []
}

test "a full mouth can't lift a card, by day or by night" {
  var game = first_midnight()
  play_all(edit game, [:sleep, :wake])
  expect game.refusal(:dig(:clover, :unearth)) == :mouth_full
  play_all(edit game, List.filled(4, Move.dig(:poppy, :pretend)))
  expect game.refusal(:carry(:clover, :poppy)) == :mouth_full
  expect game.stash.tidied == [ball]
}

test "a hole takes no eighth card" {
  var game = Game(handmade_week(), :biscuit)
  for _ in 0..2 {
    play_all(edit game, [
      :dig(:clover, :bury(0)), :dig(:iris, :bury(0)), :dig(:iris, :bury(0)), :dig(:iris, :pretend),
    ])
    play_all(edit game, [:carry(:iris, :clover), :carry(:iris, :clover), :sleep, :wake])
  }

  expect game.play(:dig(:clover, :bury(0)))
  expect game.refusal(:dig(:clover, :bury(0))) == :hole_full
  play_all(edit game, [:dig(:iris, :bury(0)), :dig(:iris, :bury(0)), :dig(:clover, :pretend)])
  expect game.refusal(:carry(:iris, :clover)) == :hole_full
}

test "after any moves at all, the week can be played to its end with no card missing" (
  moves: List<Move>,
) {
  var game = Game(handmade_week(), :baron)
  for move in moves { _ = game.play(move) }
  while game.phase != :over {
    expect game.play(:dig(:iris, :pretend)) or game.play(:sleep) or game.play(:wake)
  }

  stash = game.stash
  expect game.nights.size == 7
  expect stash.holes.sum(hole => hole.cards.size)
      + stash.mouth.size
      + stash.stolen.size
      + stash.tidied.size
    == 21
}
