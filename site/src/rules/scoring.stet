// A set is three or more cards of one kind that lie together in a hole.
import ./cards { Card, Kind }

pub const smallest_set = 3

// Neighboring cards of one kind. `start` counts from the bottom of the hole.
pub data Run { kind: Kind, start: Int, size: Int, has_golden: Bool }

// A set earns 1 + 2 + 3 and so on, with a term for each card. A golden card doubles that.
pub fn points_for(size: Int, has_golden: Bool = false) -> Int {
  if size < smallest_set { return 0 }
  plain = size * (size + 1) / 2
  if has_golden { plain * 2 } else { plain }
}

pub fn Run.points(self) -> Int { points_for(@size, has_golden: @has_golden) }

pub fn sets_in(pile: [Card]) -> List<Run> {
  var sets = List<Run>(), start = 0
  for i, card in pile {
    if pile.get(i + 1)?.kind == card.kind { continue }
    run = pile[start..i + 1]
    if run.size >= smallest_set {
      sets.push(Run {
        kind: card.kind,
        start,
        size: run.size,
        has_golden: run.any(it => it.is_golden),
      })
    }

    start = i + 1
  }

  sets
}

pub fn points_in(pile: [Card]) -> Int { sets_in(pile).sum(set => set.points()) }
