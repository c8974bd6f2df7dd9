import test_tabs { BrowserTab }
import ../driver { open_yard, pixel }
import ../rules/yard { Spot }

with test_tabs

fn shaded_holes(tab: BrowserTab) -> List<Spot> {
  Spot.all.filter(spot => pixel(tab, "#yard", F64(spot.x), 372.0).r < 130)
}

test "the lawn is shaded at just the holes that he can't see" {
  tab = open_yard()
  expect shaded_holes(tab) == [:poppy, :tulip]
}
