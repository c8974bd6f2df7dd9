// What the week's end compares: his mental map and the truth, night by night.
import ./game { Game }
import ./hole { Hole }
import ./neighbor { MentalMap }
import ./week { Day }
import ./yard { Spot }

pub type Chapter = night(Day) | ending

pub fn chapters() -> List<Chapter> { Day.all.map(day => Chapter.night(day)) + [Chapter.ending] }

// His mental map and the truth at the same moment, and the hole that he was about to raid.
pub data Comparison { map: MentalMap, holes: [Hole; 5], target: Spot? }

pub fn compare(game: Game, chapter: Chapter) -> Comparison {
  claim if game.phase == :over and chapter is :night(day) {
    night = game.nights[Int(day)]
    result.map == night.map and result.holes == night.holes and result.target == night.target
  }

  claim if chapter == :ending {
    result.map == game.neighbor.mental_map(game.clues)
      and result.holes == game.stash.holes
      and result.target is none
  }

  if chapter is :night(day) and game.nights.get(Int(day)) is some(night) {
    return Comparison { map: night.map, holes: night.holes, target: night.target }
  }

  Comparison { map: game.neighbor.mental_map(game.clues), holes: game.stash.holes, target: none }
}
