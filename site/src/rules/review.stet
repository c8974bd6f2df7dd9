// A look back over a finished week.
import ./game { Game }
import ./hole { Hole }
import ./neighbor { MentalMap }
import ./week { Day }
import ./yard { Spot }

pub type Chapter = night(Day) | ending

pub fn chapters() -> List<Chapter> { Day.all.map(day => Chapter.night(day)) + [Chapter.ending] }

// His mental map and the truth at the same moment, and the hole that he was about to raid.
pub data Comparison { map: MentalMap, holes: [Hole; 5], target: Spot? }

pub fn compare(game: Game, chapter: Chapter) -> Comparison {
  claim if game.phase == :over and chapter is :night(day) {
    night = game.nights[Int(day)]
    result.map == night.map and result.holes == night.holes and result.target == night.target
  }

  claim if chapter == :ending {
    result.map == game.neighbor.mental_map(game.clues)
      and result.holes == game.stash.holes
      and result.target is none
  }

  if chapter is :night(day) and game.nights.get(Int(day)) is some(night) {
    return Comparison { map: night.map, holes: night.holes, target: night.target }
  }

  Comparison { map: game.neighbor.mental_map(game.clues), holes: game.stash.holes, target: none }
}

// A perfect plain week, with three golden sets of seven, earns 168 points.
pub table Rank | label: Str               | plain_least: Int | fetch_least: Int {
  generous     | "Generous Neighbor"      | 0                | 0
  good         | "Good Dog"               | 30               | 40
  sly          | "Sly Digger"             | 60               | 80
  master       | "Master of Misdirection" | 90               | 130
  legend       | "Legend of the Lawn"     | 130              | 180
}

pub fn Rank.least(self, is_fetch: Bool) -> Int {
  if is_fetch { @fetch_least } else { @plain_least }
}

pub fn rank_for(points: Int, is_fetch: Bool) -> Rank {
  Rank.all.last_where(rank => rank.least(is_fetch) <= points) else :generous
}

pub fn Rank.next(self) -> Rank? { Rank.all.get(Int(self) + 1) }

expect [0, 29, 30, 168].map(points => rank_for(points, false))
  == [:generous, :generous, :good, :legend]

expect [39, 40, 79, 80, 129, 130, 179, 180].map(points => rank_for(points, true))
  == [:generous, :good, :good, :sly, :sly, :master, :master, :legend]
