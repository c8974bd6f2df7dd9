// How the neighbor thinks. This file knows nothing of cards or of what the holes really hold, so
// all that he has to go on is a list of clues.
import ./hole { PileSize }
import ./yard { Spot }

// Biscuit forgets half of every hunch overnight. Pepper forgets nothing. Baron gives half as much
// weight to digs at a hole each time it has held less than he expected.
pub table Neighbor | label: Str {
  biscuit          | "Biscuit"
  pepper           | "Pepper"
  baron            | "Baron"
}

// A dig's clue says where it was and nothing more, so it can't tell a pretend dig from a real one.
pub type Clue = saw_dig(Spot) | raided(Spot, found: PileSize, left: PileSize)

// Hunches are counted in quarters of a card.
pub const whole_card = 4

// What he thinks of one hole. `trust` is what the next dig there will add to `quarters`, and
// `freshness` is the number of the latest clue about it.
pub data Hunch { quarters: Int = 0, trust: Int = whole_card, freshness: Int = 0 }

pub data MentalMap { hunches: [Hunch; 5] = [Hunch {}; 5] }

pub fn MentalMap.at(self, spot: Spot) -> Hunch { @hunches[Int(spot)] }

pub fn Clue.spot(self) -> Spot {
  match self {
    :saw_dig(spot) | :raided(spot, _, _) => spot
  }
}

pub fn Neighbor.mental_map(self, clues: [Clue]) -> MentalMap {
  // He never suspects a hole that he has no clue about.
  claim every spot: Spot {
    if result.at(spot).quarters > 0 { clues.any(clue => clue.spot() == spot) }
  }

  // Every dog falls for a dig that he has just seen, and knows what his raid has just left.
  claim if clues.last() is some(clue) { believes(result, clue) }

  var map = MentalMap {}
  for i, clue in clues {
    // A hunch grows too slowly to overflow.
    invariant every hunch in map.hunches {
      1 <= hunch.trust <= 4 and 0 <= hunch.quarters <= 28 + 4 * i
    }

    invariant if i > 0 { believes(map, clues[i - 1]) }

    at = Int(clue.spot())
    match clue {
      :saw_dig(_) => map.hunches[at].quarters += map.hunches[at].trust
      :raided(spot, found, left) => @learn_from_raid(edit map, spot, found, left)
    }

    map.hunches[at].freshness = i + 1
  }

  map
}

spec fn believes(map: MentalMap, clue: Clue) -> Bool {
  match clue {
    :saw_dig(spot) => map.at(spot).quarters > 0
    :raided(spot, _, left) => map.at(spot).quarters == 4 * left
  }
}

fn Neighbor.learn_from_raid(
  self,
  edit map: MentalMap,
  spot: Spot,
  found: PileSize,
  left: PileSize,
) {
  if self == :biscuit {
    for edit fading in map.hunches { fading.quarters /= 2 }
  }

  edit hunch = map.hunches[Int(spot)]
  was_fooled = found * whole_card < hunch.quarters
  if self == :baron and was_fooled { hunch.trust = max(hunch.trust / 2, 1) }
  hunch.quarters = left * whole_card
}

// He raids the hole that he thinks is fullest, and a tie goes to the freshest clue. If he thinks
// that they're all empty, he tries the one that he has ignored for longest.
pub fn MentalMap.target(self) -> Spot {
  claim every spot: Spot { @at(spot).quarters <= @at(result).quarters }
  claim every spot: Spot {
    (chosen, other) = (@at(result), @at(spot))
    if chosen.quarters == other.quarters {
      if chosen.quarters > 0 {
        chosen.freshness >= other.freshness
      } else {
        chosen.freshness <= other.freshness
      }
    }
  }

  var best = Spot.poppy
  for spot in Spot.all {
    if @at(spot).beats(@at(best)) { best = spot }
  }

  best
}

fn Hunch.beats(self, other: Hunch) -> Bool {
  if @quarters != other.quarters { return @quarters > other.quarters }
  if @quarters > 0 { @freshness > other.freshness } else { @freshness < other.freshness }
}
