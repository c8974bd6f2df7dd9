import ./helpers { ball, fetch_game, sock }

const tagged_bone = Card { kind: :bone, tag: :wednesday }

test "a lifted card shows in your mouth, and is gone from its own hole alone" {
  game = fetch_game("q1 q1 q5 p4")
  expect lifted_card(game, :poppy) == LiftedCard { card: sock, from: :poppy }
  expect shown_mouth(game, :poppy) == [sock]
  expect shown_pile(game, :poppy, :poppy) == [tagged_bone]
  expect shown_pile(game, :poppy, :iris) == [ball]
}

test "a lifted card goes beside one that you hold" {
  expect shown_mouth(fetch_game("q1 q1 p5 p4"), :poppy) == [ball, sock]
}

test "with no hole picked, or an empty one, all shows as it is" {
  (game, lifted) = (fetch_game("q1 q1 p5 p4"), each(none, some(Spot.clover)))
  expect lifted_card(game, lifted) is none and shown_mouth(game, lifted) == [ball]
  for spot in Spot.all {
    expect shown_pile(game, lifted, spot) == game.stash.hole(spot).cards
  }
}
