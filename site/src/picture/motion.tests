import ../rules/helpers { plain_week, sock }
import ./frame { at_rest }

const wide = Layout { width: 1000.0 }

fn first_dig(spot: Spot, progress: F64) -> Frame {
  var game = Game(plain_week(), :pepper)
  from = at_rest(wide, game, none)
  expect game.play(:dig(spot, :bury(0)))
  Motion.dig.frame(wide, game, from, at_rest(wide, game, none), progress)
}

test "a card goes from the mouth, down the shaft and onto the pile" {
  expect first_dig(:iris, 0.1).dog.carrying.has(sock)
  expect first_dig(:iris, 0.5).loose.map(loose => (loose.card, loose.spot)) == [(sock, Spot.iris)]
  expect first_dig(:iris, 0.5).piles[4] == []
  expect first_dig(:iris, 0.8).piles[4] == [sock]
}

test "he watches from the gap that counted, and notices only what he can see" {
  expect first_dig(:iris, 0.5).gap == :far_left and first_dig(:iris, 0.95).gap == :left
  expect first_dig(:iris, 0.5).is_noticed and not first_dig(:clover, 0.5).is_noticed
}
