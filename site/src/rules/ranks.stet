// The title that a week's score earns.

// A perfect plain week, with three golden sets of seven, earns 168 points.
pub table Rank | label: Str               | plain_least: Int | fetch_least: Int {
  generous     | "Generous Neighbor"      | 0                | 0
  good         | "Good Dog"               | 30               | 40
  sly          | "Sly Digger"             | 60               | 80
  master       | "Master of Misdirection" | 90               | 130
  legend       | "Legend of the Lawn"     | 130              | 180
}

pub fn Rank.least(self, is_fetch: Bool) -> Int {
  if is_fetch { @fetch_least } else { @plain_least }
}

pub fn rank_for(points: Int, is_fetch: Bool) -> Rank {
  Rank.all.last_where(rank => rank.least(is_fetch) <= points) else :generous
}

pub fn Rank.next(self) -> Rank? { Rank.all.get(Int(self) + 1) }

expect [0, 29, 30, 168].map(points => rank_for(points, false))
  == [:generous, :generous, :good, :legend]

expect [39, 40, 79, 80, 129, 130, 179, 180].map(points => rank_for(points, true))
  == [:generous, :good, :good, :sly, :sly, :master, :master, :legend]
