import test_tabs { BrowserTab, css, wait }
import ../driver { drawn_lawn, open_game, pick }
import ../rules/week { deal }
import ../rules/yard { layouts }

with test_tabs

// What he can see in each layout, from each gap in turn. A hole is "o" if he can see it and "#" if
// he can't. These were worked out by hand, so that they don't share a mistake with the rules.
const sight: List<[Str; 4]> = [
  ["o#o#o", "#o#oo", "o#oo#", "#oo#o"],
  ["o#oo#", "#oo#o", "oo#o#", "o#o#o"],
  ["oo##o", "o##oo", "##oo#", "#oo#o"],
  ["o#oo#", "#oo##", "oo##o", "o##oo"],
  ["#oo#o", "oo#o#", "o#o#o", "#o#oo"],
  ["oo#o#", "o#o#o", "#o#oo", "o#oo#"],
]

fn holes_where(tab: BrowserTab, selector: Str) -> Text {
  Spot.all
    .map(spot => if tab.count(css(".hole.{spot.name}{selector}")) == 1 { "o" } else { "#" })
    .join("")
}

fn first_seed_with(layout: Int) -> Int {
  var seed = 0
  while deal(seed).yard.props.map(prop => prop.x) != layouts[layout] { seed += 1 }
  seed
}

test "in every layout and from every gap, the shade and the eyes show what he sees" {
  set_time_limit(240s)
  layout = each(0..layouts.size)
  seed = first_seed_with(layout)
  tab = open_game("/?yard={seed}", :reduced_1_fps, size: (each(1280, 360), 800))
  for patrol in deal(seed).patrols[..2] {
    for hour, gap in patrol {
      wait(1s)
      expected = sight[layout][Int(gap)]
      expect drawn_lawn(tab) == expected
      expect holes_where(tab, " .now.watched") == expected
      expect holes_where(tab, "[aria-label*=watched]") == expected

      // Dig in the shade and in the light by turns.
      at = expected.find(if hour % 2 == 0 { '#' } else { 'o' }) else panic("each row has both")
      pick(tab, [Spot.all[at]])
    }

    entries = tab.texts(css(".diary li"))
    expect entries[..4].map(entry => entry.ends_with("seen")) == [false, true, false, true]
    tab.click("Go to sleep")
    tab.click("Wake up")
  }
}
