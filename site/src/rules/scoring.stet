// A set is three or more cards of one kind that lie together in a hole.
import ./cards { Card, Kind }

pub const smallest_set = 3

// Neighboring cards of one kind. `start` counts from the bottom of the hole.
pub data Run { kind: Kind, start: Int, size: Int, has_golden: Bool }

// A set earns 1 + 2 + 3 and so on, with a term for each card. A golden card doubles that.
pub fn points_for(size: Int, has_golden: Bool = false) -> Int {
  claim if 0 <= size <= 7 {
    result == [0, 0, 0, 6, 10, 15, 21, 28][size] * if has_golden { 2 } else { 1 }
  }

  if size < smallest_set { return 0 }
  plain = size * (size + 1) / 2
  if has_golden { plain * 2 } else { plain }
}

pub fn Run.points(self) -> Int { points_for(@size, has_golden: @has_golden) }

// These are at least three cards of one kind, with no more of it just below or above them.
spec fn is_set(pile: [Card], kind: Kind, start: Int, end: Int) -> Bool {
  0 <= start
    and start + 3 <= end <= pile.size
    and every i in start..end { pile[i].kind == kind }
    and (start == 0 or pile[start - 1].kind != kind)
    and (end == pile.size or pile[end].kind != kind)
}

spec fn are_true(sets: [Run], pile: [Card]) -> Bool {
  every set in sets {
    is_set(pile, set.kind, set.start, set.start + set.size)
      and set.has_golden == pile[set.start..set.start + set.size].any(card => card.is_golden)
  }
}

// Every set that ends by this height is listed.
spec fn are_complete(sets: [Run], pile: [Card], height: Int) -> Bool {
  every kind: Kind, start: Int, end: Int {
    if end <= height and is_set(pile, kind, start, end) {
      any set in sets { set.start == start and set.size == end - start }
    }
  }
}

pub fn sets_in(pile: [Card]) -> List<Run> {
  claim are_true(result, pile)
  claim are_complete(result, pile, pile.size)

  // None is listed twice.
  claim every i in 1..result.size { result[i - 1].start < result[i].start }

  var sets = List<Run>(), start = 0
  for i, card in pile {
    // The sets below this card have all been found.
    invariant are_true(sets, pile) and are_complete(sets, pile, i)

    // `start` is the bottom of the run that this card is in.
    invariant if i < pile.size {
      every j in start..i { pile[j].kind == pile[i].kind }
    }

    invariant if 0 < start and i < pile.size { pile[start - 1].kind != pile[i].kind }

    if pile.get(i + 1)?.kind == card.kind { continue }
    run = pile[start..i + 1]
    if run.size >= smallest_set {
      sets.push(Run {
        kind: card.kind,
        start,
        size: run.size,
        has_golden: run.any(it => it.is_golden),
      })
    }

    start = i + 1
  }

  sets
}

pub fn points_in(pile: [Card]) -> Int {
  claim result == sets_in(pile).sum(set => points_for(set.size, has_golden: set.has_golden))

  sets_in(pile).sum(set => set.points())
}
