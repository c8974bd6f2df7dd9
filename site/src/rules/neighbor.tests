fn quarters(neighbor: Neighbor, clues: [Clue]) -> List<Int> {
  neighbor.mental_map(clues).hunches.map(hunch => hunch.quarters)
}

fn target(clues: [Clue]) -> Spot { Neighbor.pepper.mental_map(clues).target() }

test "he raids where he saw the most digs, and a tie goes to the latest" {
  expect target([:saw_dig(:tulip), :saw_dig(:tulip), :saw_dig(:daisy)]) == :tulip
  expect target([:saw_dig(:tulip), :saw_dig(:poppy), :saw_dig(:daisy)]) == :daisy
}

test "with no hunch, he tries the holes in turn" {
  var clues = List<Clue>()
  for _ in 0..6 { clues.push(:raided(target(clues), 0, 0)) }
  expect clues.map(clue => clue.spot()) == [:poppy, :daisy, :clover, :tulip, :iris, :poppy]
}

test "every dog remembers what he had to leave behind" {
  expect quarters(each(Neighbor.all), [:saw_dig(:iris), :raided(:iris, 5, 3)]) == [0, 0, 0, 0, 12]
}

test "only Biscuit forgets overnight" {
  clues: List<Clue> = [:saw_dig(:daisy), :raided(:iris, 0, 0), :saw_dig(:poppy)]
  expect quarters(:biscuit, clues) == [4, 2, 0, 0, 0]
  expect quarters(each(Neighbor.pepper, Neighbor.baron), clues) == [4, 4, 0, 0, 0]
}

test "only Baron doubts a hole that has fooled him, and never entirely" {
  bluff: List<Clue> = [:saw_dig(:poppy), :raided(:poppy, 0, 0)]
  honest: List<Clue> = [:saw_dig(:poppy), :raided(:poppy, 1, 0)]
  dig: List<Clue> = [:saw_dig(:poppy)]
  expect quarters(:pepper, bluff + dig)[0] == 4
  expect quarters(:baron, honest + dig)[0] == 4
  expect quarters(:baron, bluff + dig)[0] == 2
  expect quarters(:baron, bluff + bluff + bluff + dig)[0] == 1
}

// This follows README.md's words, for one hole at a time.
fn modeled_quarters(neighbor: Neighbor, clues: [Clue], spot: Spot) -> Int {
  var expected = 0, letdowns = 0
  for clue in clues {
    match clue {
      :saw_dig(at) if at != spot => {}
      :saw_dig(_) => expected += if neighbor == :baron { [4, 2, 1][min(letdowns, 2)] } else { 4 }
      :raided(at, found, left) if at == spot => {
        if found * 4 < expected { letdowns += 1 }
        expected = left * 4
      }
      :raided(_, _, _) => if neighbor == :biscuit { expected /= 2 }
    }
  }

  expected
}

test "each dog's map agrees with a plain model" (neighbor: Neighbor, clues: List<Clue>) {
  for spot in Spot.all {
    hunch = neighbor.mental_map(clues).at(spot)
    expect hunch.quarters == modeled_quarters(neighbor, clues, spot)
    expect hunch.freshness == (clues.find_last_where(clue => clue.spot() == spot) else -1) + 1
  }
}
