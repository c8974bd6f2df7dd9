// The best score against each neighbor, in each kind of week, which is kept in the browser.
import json { Json }
import storage
import ./rules/neighbor { Neighbor }

// `by_neighbor` is for plain weeks.
data BestScores is Json {
  by_neighbor: Map<Neighbor, Int> = Map(),
  with_fetch: Map<Neighbor, Int> = Map(),
}

live stored = storage.slot("best", BestScores {})

pub fn against(neighbor: Neighbor, is_fetch: Bool) -> Int? {
  scores = @stored.value
  if is_fetch { scores.with_fetch.get(neighbor) } else { scores.by_neighbor.get(neighbor) }
}

pub fn note(neighbor: Neighbor, is_fetch: Bool, points: Int) {
  @stored.change(scores => {
    edit of_kind = if is_fetch { scores.with_fetch } else { scores.by_neighbor }
    edit best = of_kind.get_or_insert(neighbor, 0)
    best = max(best, points)
  })
}
