// Tests of the page as a whole. What fits a screen is in screens.tests.
import test_tabs { BrowserTab, TestColor, css, wait }
import ./driver { fetch_week, open_game, pixel, plain_link, random_play, store_week }
import ./rules/helpers { bone_in_reach }

with test_tabs

test "clicking at random breaks nothing" {
  set_time_limit(120s)
  tab = if each(false, true) {
    open_game("/", :moving_1_fps, saved: fetch_week(bone_in_reach))
  } else {
    open_game(plain_link, :moving_4_fps)
  }

  tab.run_random_steps(80)
}

// Some colors from each canvas that shows. A map's are at his face and each hole's lowest card.
fn sample_canvases(tab: BrowserTab) -> List<TestColor> {
  wait(1s)
  holders = [".stage", ".rival", ".face:nth-child(2)", ".side-mental", ".side-truth"]
  points = [(50.0, 8.0), (50.0, 45.0)] + [7.0, 27.0, 47.0, 67.0, 87.0].map(x => (x, 89.0))
  holders
    .filter(holder => tab.count(css("{holder} canvas")) == 1)
    .flat_map(holder => points.map(((x, y)) => pixel(tab, "{holder} canvas", x, y, height: 100.0)))
}

test "whatever another tab saves, each canvas shows what it would after a reload" {
  set_time_limit(120s)
  is_fetch = each(false, true)
  tab = open_game(plain_link, :reduced_1_fps)
  for seed, moves in [2, 9, 4, 30, 99, 99, 99, 17] {
    store_week(tab, random_play(seed, moves, is_fetch))
    followed = sample_canvases(tab)
    tab.visit("/")
    expect followed.size >= 14 and followed == sample_canvases(tab)
  }
}
