import test_tabs { BrowserTab, TestColor, css, wait }
import ./driver {
  days_of_bluffing, fetch_link, fetch_week, is_within, open_game, pick, pixel, plain_link,
  play_by_keys, prompt, random_play, saved_week, sleep_through_raid, store_week, window_of,
}
import ./rules/helpers { bone_in_reach, idle_day, legendary_days, two_in_reach }
import ./words { Motive }

with test_tabs

test "the help gives the points for each size of set" {
  tab = open_game(plain_link, :moving_4_fps)
  tab.click("How to play")
  expect tab.texts(css(".prices li"))
    == ["3 cards 6", "4 cards 10", "5 cards 15", "6 cards 21", "7 cards 28"]
}

test "the help warns that he can raid a hole that he never saw dug" {
  tab = open_game(plain_link, :moving_4_fps)
  pick(tab, [:poppy, :daisy, :daisy, :iris])
  expect tab.count(css(".diary li")) == 4 and tab.count(css(".diary .seen")) == 0
  sleep_through_raid(tab)
  expect prompt(tab) == "Biscuit raided Poppy and stole a bone."
  tab.click("How to play")
  expect tab.has_text(css(".help"), "even if he never saw it dug")
}

test "the help explains fetch in any week, and the primer only in a fetch week" {
  tab = open_game(fetch_link, :reduced_1_fps)
  expect tab.has_text(css(".primer"), "to fetch it, for 25 points")
  tab.visit("/?yard=7")
  expect not tab.has_text(css(".primer"), "fetch")
  tab.click("How to play")
  expect tab.has_text(css(".help"), "just after the fourth dig of its day. That earns 25 points")
  expect tab.has_text(css(".help"), "its ranks start at 0, 40, 80, 130, 180 points")
}

test "the help tells of Get it and its key" {
  tab = open_game(fetch_link, :reduced_1_fps)
  tab.click("How to play")
  expect tab.has_text(css(".help"), "Get it, in the list of tagged cards, digs that card up by day")
  expect tab.has_text(css(".help"), "The key F presses the button of the card that's due today.")
  tab.click(css(".help summary"))
  expect tab.is_visible("Get the card that's due today")
}

table rule_behind(motive: Motive) -> Str {
  :fullest  => "the hole that he thinks is fullest"
  :tie      => "in a tie, the one that he noticed last"
  :no_hunch => "With no hunch at all, he tries the one that he has ignored for longest"
}

test "every reason that the week's end can give for a raid is in the help" {
  tab = open_game(plain_link, :moving_4_fps)
  tab.click("How to play")
  for motive in Motive.all { expect tab.has_text(css(".help"), rule_behind(motive)) }
}

test "on a phone, the yard and its controls fit on one screen" {
  tab = open_game(plain_link, :moving_4_fps)
  tab.resize(360, 700)
  expect not tab.overflows_horizontally(css("html"))
  button = tab.bounding_box("Pretend")
  expect button.y + button.height <= 700.0
}

test "on a narrow phone, the next find stays on the screen" {
  tab = open_game(plain_link, :moving_4_fps)
  tab.resize(320, 640)
  find = tab.bounding_box(css(".find"))
  expect find.x + find.width <= 320.0
}

// The canvas always holds the whole picture, from the fence down to the bottom cards.
fn fits_on_its_side(tab: BrowserTab) -> Bool {
  is_within(tab, "#yard, .forecast, .turn, .turn button, .face, .top button", window_of(844, 390))
    and not tab.bounding_box(css("#yard")).overlaps(tab.bounding_box(css(".turn")))
    and not tab.overflows_horizontally(css("html, .turn"))
}

test "a phone on its side shows the yard, your mouth and the tools all at once" {
  set_time_limit(120s)
  link = each(fetch_link, "/?yard=7&dog=pepper")
  tab = open_game(link, :reduced_1_fps, saved: days_of_bluffing(3), size: (844, 390))
  expect tab.is_visible("Go back to it") and fits_on_its_side(tab)
  for move in (bone_in_reach + "d1 s .").words() {
    play_by_keys(tab, move)
    expect fits_on_its_side(tab)
  }

  tab.click("New week")
  expect is_within(tab, "dialog input, dialog button", window_of(844, 390))
}

test "the longest prompt and three waiting finds still fit a phone, either way up" {
  tab = open_game("/", :moving_1_fps, saved: fetch_week(idle_day.repeat(2) + "p5 p5 p5"))
  expect prompt(tab).starts_with("Fetch!") and prompt(tab).ends_with("will be lost.")
  tab.resize(844, 390)
  expect tab.count(css(".find")) == 3 and fits_on_its_side(tab)
  tab.resize(320, 640)
  expect tab.count(css(".tag")) == 2 and is_within(tab, ".tag, .tags li", window_of(320, 1000))
}

test "the Get it buttons can be read and tapped on a phone, either way up" {
  set_time_limit(120s)
  (name, dig) = each(("Get the bone tagged Wednesday", "d1"), ("Get the sock tagged Friday", "d5"))
  tab = open_game("/", :moving_1_fps, saved: fetch_week(two_in_reach))
  tab.resize(844, 390)
  expect fits_on_its_side(tab)
  tab.resize(320, 640)
  expect tab.texts(css(".tags button")) == ["Get it", "Get it"]
  expect is_within(tab, ".tags button", window_of(320, 1000))
  expect not tab.overflows_horizontally(css("html, .tags, .tags li, .tags button"))
  button = tab.bounding_box(name)
  expect button.width >= 44.0 and button.height >= 24.0
  tab.tap(name)
  expect saved_week(tab) == fetch_week(two_in_reach + dig)
}

test "a score of three figures and four tags fit the narrowest phone" {
  saved = fetch_week(legendary_days[..each(5, 7)].join(" . ") + " .", neighbor: :baron)
  tab = open_game("/", :moving_1_fps, saved: saved, size: (320, 640))
  expect tab.count(css(".tags li")) == 4
  expect not tab.overflows_horizontally(css("html, .top, .tags"))
}

test "clicking at random breaks nothing" {
  set_time_limit(120s)
  tab = if each(false, true) {
    open_game("/", :moving_1_fps, saved: fetch_week(bone_in_reach))
  } else {
    open_game(plain_link, :moving_4_fps)
  }

  tab.run_random_steps(80)
}

test "muting lasts through a reload" {
  tab = open_game(plain_link, :moving_4_fps)
  tab.click("Mute")
  tab.reload()
  tab.click("Unmute")
  expect tab.is_visible("Mute")
}

// Some colors from each canvas that shows. A map's are at his face and each hole's lowest card.
fn sample_canvases(tab: BrowserTab) -> List<TestColor> {
  wait(1s)
  holders = [".stage", ".rival", ".face:nth-child(2)", ".side-mental", ".side-truth"]
  points = [(50.0, 8.0), (50.0, 45.0)] + [7.0, 27.0, 47.0, 67.0, 87.0].map(x => (x, 89.0))
  holders
    .filter(holder => tab.count(css("{holder} canvas")) == 1)
    .flat_map(holder => points.map(((x, y)) => pixel(tab, "{holder} canvas", x, y, height: 100.0)))
}

test "whatever another tab saves, each canvas shows what it would after a reload" {
  set_time_limit(120s)
  is_fetch = each(false, true)
  tab = open_game(plain_link, :reduced_1_fps)
  for seed, moves in [2, 9, 4, 30, 99, 99, 99, 17] {
    store_week(tab, random_play(seed, moves, is_fetch))
    followed = sample_canvases(tab)
    tab.visit("/")
    expect followed.size >= 14 and followed == sample_canvases(tab)
  }
}

test "at any width and any point in the week, nothing sticks out of the page or its panel" {
  set_time_limit(120s)
  is_fetch = each(false, true)
  tab = open_game(plain_link, :moving_4_fps)
  for seed, moves in [0, 4, 5, 9, 20, 33, 99] {
    store_week(tab, random_play(seed, moves, is_fetch))

    // The last three are each just past a point where the layout changes.
    for width in [320, 340, 641, 833, 1153] {
      tab.resize(width, 700)
      expect not tab.overflows_horizontally(css("html"))
      expect not tab.overflows_horizontally(css(".turn, .verdict"))
    }
  }
}
