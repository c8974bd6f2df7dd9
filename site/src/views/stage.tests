import test_tabs { BrowserTab, css, wait }
import ../driver { drawn_pile, open_yard, pick, pixel }
import ../rules/yard { Spot }

with test_tabs

fn shaded_holes(tab: BrowserTab) -> List<Spot> {
  Spot.all.filter(spot => pixel(tab, "#yard", F64(spot.x), 372.0).r < 130)
}

test "the lawn is shaded at just the holes that he can't see" {
  tab = open_yard()
  expect shaded_holes(tab) == [:poppy, :tulip]
  pick(tab, [:poppy])
  wait(2s)
  expect shaded_holes(tab) == [:daisy, :tulip]
  expect tab.name_of(css(".hole.poppy")) == "Poppy, watched: bone"
  expect tab.name_of(css(".hole.daisy")) == "Daisy, hidden: empty"
}

test "the eyes under a hole foretell the day" {
  tab = open_yard()
  eyes =
    [1, 2, 3, 4].map(n => tab.attribute(css(".daisy .forecast > :nth-child({n})"), "title") else "")
  expect eyes == ["Dawn: watched", "Morning: hidden", "Afternoon: hidden", "Dusk: watched"]
  expect tab.count(css(".clover .watched")) == 3
}

test "cards are drawn in their hole with the newest on top" {
  tab = open_yard()
  pick(tab, [:daisy, :daisy, :iris])
  wait(2s)
  expect drawn_pile(tab, :daisy) == ["bone", "sock"]
  expect drawn_pile(tab, :iris) == ["ball"]
  expect drawn_pile(tab, :poppy) == []
}
