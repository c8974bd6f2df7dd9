import ./rules/helpers { plain_week }

fn motive_after(bluffs: [Spot]) -> Text {
  var game = Game(plain_week(), :pepper)
  for spot in bluffs { expect game.play(:dig(spot, :pretend)) }
  expect game.play(:sleep)
  motive(game.nights[0])
}

test "the reason that's given for a raid is the one that he had" {
  expect motive_after([:iris, :iris, :iris, :tulip]) == "It was the fullest hole on his map."
  expect motive_after([:iris, :iris, :tulip, :tulip]).starts_with("His best hunches were tied")
}
