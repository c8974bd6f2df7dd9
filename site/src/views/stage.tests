import test_tabs { BrowserTab, TestColor, css, wait }
import ../driver {
  Pace, drawn_lawn, drawn_pile, fetch_week, open_game, pick, pile, pixel, plain_link, play_by_keys,
  sleep_through_raid,
}
import ../rules/helpers { bone_in_reach }
import ../rules/yard { Gap, Spot }

with test_tabs

test "the lawn is shaded at just the holes that he can't see" {
  tab = open_game(plain_link, :moving_4_fps)
  expect drawn_lawn(tab) == "#oo#o"
  pick(tab, [:poppy])
  wait(2s)
  expect drawn_lawn(tab) == "o#o#o"
  expect tab.name_of(css(".hole.poppy")) == "Poppy, watched: bone"
  expect tab.name_of(css(".hole.daisy")) == "Daisy, hidden: empty"
}

test "a quick second dig isn't lured into the first one's shade" {
  tab = open_game(plain_link, :moving_4_fps)
  pick(tab, [:tulip])
  wait(500ms)
  expect tab.name_of(css(".hole.poppy")) == "Poppy, watched: empty"
  expect drawn_lawn(tab) == "....."
  wait(1s)
  expect drawn_lawn(tab) == "o#o#o"
}

test "the eyes under a hole foretell the day" {
  tab = open_game(plain_link, :moving_4_fps)
  eyes =
    [1, 2, 3, 4].map(n => tab.attribute(css(".daisy .forecast > :nth-child({n})"), "title") else "")
  expect eyes == ["Dawn: watched", "Morning: hidden", "Afternoon: hidden", "Dusk: watched"]
  expect tab.count(css(".clover .watched")) == 3
}

fn spoken_eyes(tab: BrowserTab, spot: Spot) -> Text {
  id = tab.attribute(css(".hole.{spot.name}"), "aria-describedby") else panic("it's described")
  tab.texts(css("#{id}")).join("")
}

test "a screen reader gets a hole's eyes for the rest of the day, in either kind of week" {
  tab = open_game(each("/?yard=7", "/?yard=7&fetch=1"), :reduced_1_fps)
  expect spoken_eyes(tab, :daisy)
    == "Daisy is watched now, hidden in the morning, hidden in the afternoon, watched at dusk."
  play_by_keys(tab, "p5 p5")
  expect spoken_eyes(tab, :clover) == "Clover is watched now, hidden at dusk."
  play_by_keys(tab, "p5 p5")
  expect spoken_eyes(tab, :clover) == ""
  play_by_keys(tab, "s . p5 p5 p5 p5 s . p5")
  expect spoken_eyes(tab, :daisy).starts_with("Daisy is watched now")
  expect spoken_eyes(tab, :daisy).ends_with("hidden at dusk.")
}

test "cards are drawn in their hole with the newest on top" {
  tab = open_game(plain_link, :moving_4_fps)
  pick(tab, [:daisy, :daisy, :iris])
  wait(2s)
  expect drawn_pile(tab, :daisy) == ["bone", "sock"]
  expect drawn_pile(tab, :iris) == ["ball"]
  expect drawn_pile(tab, :poppy) == []
}

test "the eyes follow each new day's patrol" {
  tab = open_game(plain_link, :moving_4_fps)
  for _ in 0..2 {
    pick(tab, [:iris, :iris, :iris, :iris])
    sleep_through_raid(tab)
    tab.click("Wake up")
  }

  expect tab.attribute(css(".daisy .forecast > :nth-child(2)"), "title") == "Morning: watched"
  expect tab.attribute(css(".daisy .forecast > :nth-child(4)"), "title") == "Dusk: hidden"
}

test "his face is in the gap that he's looking through" {
  tab = open_game(plain_link, :moving_4_fps)
  for gap in [Gap.left, Gap.far_right, Gap.far_left, Gap.right] {
    expect Gap.all.filter(it => pixel(tab, "#yard", F64(it.x), 121.0).r > 200) == [gap]
    pick(tab, [:iris])
    wait(2s)
  }
}

// The colors of his "!", his brow and an eye in the far left gap, on each frame of a dig.
fn film_him(tab: BrowserTab, tool: Str, spot: Spot) -> List<List<TestColor>> {
  tab.click(tool)
  pick(tab, [spot])
  var film = List<List<TestColor>>()
  for _ in 0..6 {
    wait(250ms)
    points = [(21.0, 88.0), (20.0, 121.0), (21.6, 141.0)]
    film.push(points.map(((x, y)) => pixel(tab, "#yard", x, y)))
  }

  tab.click("Undo")
  film
}

test "he's drawn the same through a pretence, a burial and a digging up" {
  set_time_limit(120s)
  (spot, is_watched) = each((Spot.clover, true), (Spot.iris, false))
  tab = open_game(plain_link, :moving_4_fps)
  pick(tab, [spot, spot])
  wait(2s)
  bluff = film_him(tab, "Pretend", spot)
  is_startled = bluff.any(colors => (colors[0].r, colors[0].g, colors[0].b) == (0xff, 0xd8, 0x4d))
  expect is_startled == is_watched
  expect film_him(tab, "ball", spot) == bluff
  expect film_him(tab, "Dig up", spot) == bluff
}

// Each card that's drawn with a tag, by its hole and its level. The point is above the lettering.
fn drawn_tags(tab: BrowserTab) -> List<(Spot, Int)> {
  wait(3s)
  cards = Spot.all.flat_map(spot => [0, 1, 2].map(level => (spot, level)))
  cards.filter(((spot, level)) => {
    color = pixel(tab, "#yard", F64(spot.x) - 4.0, 648.0 - 39.0 * F64(level))
    (color.r, color.g, color.b) == (0x5a, 0x2e, 0xa6)
  })
}

test "a buried card's tag is drawn and spoken until its nightfall" {
  set_time_limit(120s)
  tab = open_game("/", :moving_1_fps, saved: fetch_week(bone_in_reach))
  expect drawn_tags(tab) == [(Spot.poppy, 0), (Spot.daisy, 1), (Spot.iris, 2)]
  expect pile(tab, :poppy) == "bone tagged Wednesday"
  expect pile(tab, :daisy) == "sock on sock tagged Sunday on sock"
  play_by_keys(tab, "p1")
  expect drawn_tags(tab) == [(Spot.daisy, 1), (Spot.iris, 2)] and pile(tab, :poppy) == "bone"
}

fn is_praise_drawn(tab: BrowserTab) -> Bool {
  wait(3s)
  color = pixel(tab, "#yard", 14.0, 180.0)
  (color.r, color.g, color.b) == (0xff, 0xd8, 0x4d)
}

test "a fetch is praised in the picture, with motion or without, and a miss isn't" {
  pace = each(Pace.moving_1_fps, Pace.reduced_1_fps)
  tab = open_game("/", pace, saved: fetch_week(bone_in_reach))
  play_by_keys(tab, "d1")
  expect is_praise_drawn(tab)
  play_by_keys(tab, "u p1")
  expect not is_praise_drawn(tab)
}
