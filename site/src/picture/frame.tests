import ../rules/helpers { ball, bone, bone_in_reach, fetch_game, handmade_week, play_all, sock }

const wide = Layout { width: 1000.0 }

fn all_in_iris() -> Game {
  var game = Game(handmade_week(), :pepper)
  for _ in 0..3 { expect game.play(:dig(:iris, :bury(0))) }
  expect game.play(:dig(:poppy, :pretend))
  game
}

test "the dog is drawn with what it carries" {
  expect at_rest(wide, Game(handmade_week(), :pepper), none).dog.carrying == [sock, bone]
  lifting = at_rest(wide, all_in_iris(), :iris)
  expect lifting.dog.carrying == [ball] and lifting.piles[4] == [sock, bone]
}

test "after a raid, the thief stands at that hole with his loot" {
  var game = all_in_iris()
  play_all(edit game, [:sleep])
  frame = at_rest(wide, game, none)
  expect frame.thief == Pose { x: 858.0, y: 380.0, carrying: [ball, bone] }
  expect frame.remark == "And there's more!"
}

fn is_praised_after(script: Str, lifted: Spot? = none) -> Bool {
  at_rest(wide, fetch_game(bone_in_reach + script), lifted).is_praised
}

test "you're praised for tonight's fetch, until you get on with the night" {
  expect is_praised_after("d1") and not is_praised_after("d1", lifted: :daisy)
  expect not is_praised_after(each("", "p1", "d1 23", "d1 s", "d1 s . p5 p5 p5 p5"))
}
