import ../rules/game { Dig, Move }
import ../rules/helpers { handmade_week, play_all, sock }
import ./frame { at_rest }

const wide = Layout { width: 1000.0 }

fn first_dig(spot: Spot, progress: F64) -> Frame {
  var game = Game(handmade_week(), :pepper)
  from = at_rest(wide, game, none)
  expect game.play(:dig(spot, :bury(0)))
  Motion.dig.frame(wide, game, from, at_rest(wide, game, none), progress)
}

test "a card goes from the mouth, down the shaft and onto the pile" {
  expect first_dig(:iris, 0.1).dog.carrying.has(sock)
  expect first_dig(:iris, 0.5).loose.map(loose => (loose.card, loose.spot)) == [(sock, Spot.iris)]
  expect first_dig(:iris, 0.5).piles[4] == []
  expect first_dig(:iris, 0.8).piles[4] == [sock]
}

test "he watches from the gap that counted, and notices only what he can see" {
  expect first_dig(:iris, 0.5).gap == :far_left and first_dig(:iris, 0.95).gap == :left
  expect first_dig(:iris, 0.5).is_noticed and not first_dig(:clover, 0.5).is_noticed
}

// Every twentieth of the third dig at Iris, with the cards left out.
fn frames_without_cards(third: Dig) -> List<Frame> {
  var game = Game(handmade_week(), :pepper)
  play_all(edit game, [:dig(:iris, :bury(0)), :dig(:poppy, :bury(0))])
  from = at_rest(wide, game, none)
  expect game.play(:dig(:iris, third))
  List.filled_by(21, step => {
    frame = Motion.dig.frame(wide, game, from, at_rest(wide, game, none), F64(step) / 20.0)
    Frame { ..frame, piles: [], loose: [], dog: Pose { ..frame.dog, carrying: [] } }
  })
}

test "only the cards tell a pretence from a burial or a digging up" {
  bluff = frames_without_cards(:pretend)
  expect bluff.any(frame => frame.is_noticed and frame.dog.gait == :digging)
  expect frames_without_cards(each(Dig.bury(0), Dig.unearth)) == bluff
}

test "he doesn't notice a lift at midnight, though he saw the dig before it" {
  var game = Game(handmade_week(), :pepper)
  play_all(edit game, List.filled(3, Move.dig(:iris, :bury(0))) + [Move.dig(:iris, :pretend)])
  frame = Motion.dig.frame(wide, game, at_rest(wide, game, none), at_rest(wide, game, :iris), 0.5)
  expect frame.gap is none and not frame.is_noticed
}
