import ./rules/helpers { handmade_week, sock }
import ./rules/week { deal }

fn motive_after(bluffs: [Spot]) -> Text {
  var game = Game(handmade_week(), :pepper)
  for spot in bluffs { expect game.play(:dig(spot, :pretend)) }
  expect game.play(:sleep)
  motive(game.nights[0]).story
}

test "the reason that's given for a raid is the one that he had" {
  expect motive_after([:iris, :iris, :iris, :tulip]) == "It was the fullest hole on his map."
  expect motive_after([:iris, :iris, :tulip, :tulip]).starts_with("His best hunches were tied")
}

test "a raid with no hunch behind it is told as one" {
  var game = Game(deal(7), :pepper)
  for spot in [Spot.poppy, :daisy, :daisy, :iris] { expect game.play(:dig(spot, :pretend)) }
  expect game.play(:sleep)
  expect motive(game.nights[0]) == :no_hunch
}

expect describe_loot([sock, Card { ..sock, tag: :sunday }]) == "stole two socks"
