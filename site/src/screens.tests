// What fits a screen, and what's in view on it. "New week" has its own, in views/new_week.tests.
// These need Chromium, which lays the page out.
import test_tabs { BoundingBox, BrowserTab, css, wait }
import ./driver {
  Pointer, days_of_bluffing, fetch_link, fetch_week, heading, is_within, open_game, paper_kind,
  pile, pixel, plain_link, play_by_keys, press_with, prompt, random_play, saved_week, score,
  store_week, window_of,
}
import ./rules/helpers { bone_in_reach, idle_day, legendary_days, two_in_reach }
import ./rules/playthrough { Playthrough }
import ./rules/yard { Spot }

with test_tabs

// ---- On any screen ----

test "at any width and any point in the week, nothing sticks out of the page or its panel" {
  set_time_limit(120s)
  is_fetch = each(false, true)
  tab = open_game(plain_link, :moving_4_fps)
  for seed, moves in [0, 4, 5, 9, 20, 33, 99] {
    store_week(tab, random_play(seed, moves, is_fetch))

    // The last three are each just past a point where the layout changes.
    for width in [320, 340, 641, 833, 1153] {
      tab.resize(width, 700)
      expect not tab.overflows_horizontally(css("html"))
      expect not tab.overflows_horizontally(css(".turn, .verdict"))
    }
  }
}

test "on a wide screen, a link's warning doesn't push the holes out of view" {
  tab = open_game("/?yard=8", :moving_1_fps, saved: days_of_bluffing(3))
  expect tab.is_visible("Go back to it") and is_within(tab, ".hole", window_of(1280, 800))
}

// ---- On an upright phone ----

test "on a phone, the yard and its controls fit on one screen" {
  tab = open_game(plain_link, :moving_4_fps, size: (360, 700))
  expect not tab.overflows_horizontally(css("html"))
  button = tab.bounding_box("Pretend")
  expect button.y + button.height <= 700.0
}

test "on a narrow phone, the next find stays on the screen" {
  tab = open_game(plain_link, :moving_4_fps, size: (320, 640))
  find = tab.bounding_box(css(".find"))
  expect find.x + find.width <= 320.0
}

test "the Get it buttons can be read and tapped on a narrow phone" {
  set_time_limit(120s)
  (name, dig) = each(("Get the bone tagged Wednesday", "d1"), ("Get the sock tagged Friday", "d5"))
  tab = open_game("/", :moving_1_fps, saved: fetch_week(two_in_reach), size: (320, 640))
  expect tab.texts(css(".tags button")) == ["Get it", "Get it"]
  expect is_within(tab, ".tags button", window_of(320, 1000))
  expect not tab.overflows_horizontally(css("html, .tags, .tags li, .tags button"))
  button = tab.bounding_box(name)
  expect button.width >= 44.0 and button.height >= 24.0
  tab.tap(name)
  expect saved_week(tab) == fetch_week(two_in_reach + dig)
}

test "a score of three figures and four tags fit the narrowest phone" {
  saved = fetch_week(legendary_days[..each(5, 7)].join(" . ") + " .", neighbor: :baron)
  tab = open_game("/", :moving_1_fps, saved: saved, size: (320, 640))
  expect tab.count(css(".tags li")) == 4
  expect not tab.overflows_horizontally(css("html, .top, .tags"))
}

// ---- On a phone that's on its side ----

// The canvas always holds the whole picture, from the fence down to the bottom cards.
const yard_and_mouth = "#yard, .forecast, .turn :is(h2, [role=status], .face, .find, .tag)"

fn shows_whole_move(tab: BrowserTab, width: Int, height: Int) -> Bool {
  is_within(
    tab,
    "{yard_and_mouth}, .turn, .turn button, .top > *, .top button",
    window_of(width, height),
  )
    and not tab.bounding_box(css(".stage")).overlaps(tab.bounding_box(css(".turn")))
    and not tab.overflows_horizontally(css("html, .top, .turn, .choices button, .tags"))
}

test "a small phone on its side shows the yard, the prompt, your mouth and the tools" {
  set_time_limit(120s)
  pointer = each(Pointer.finger, Pointer.mouse)
  tab = open_game(fetch_link, :reduced_1_fps, pointer: pointer, size: (568, 320))
  play_by_keys(tab, two_in_reach)
  expect score(tab) == 6 and prompt(tab).starts_with("Fetch!")
  expect tab.count(css(".choices button")) == 3
  for (width, height) in [(568, 320), (639, 360), (568, 290), (844, 390), (802, 293), (667, 331)] {
    tab.resize(width, height)
    expect shows_whole_move(tab, width, height)
  }
}

test "a small phone on its side shows a fetch, the night and the next dawn" {
  set_time_limit(120s)
  pointer = each(Pointer.finger, Pointer.mouse)
  tab = open_game(fetch_link, :reduced_1_fps, pointer: pointer, size: (568, 320))
  play_by_keys(tab, two_in_reach + "f")
  expect score(tab) == 31 and shows_whole_move(tab, 568, 320)
  press_with(tab, pointer, "Go to sleep")
  expect prompt(tab) == "Pepper raided Poppy and found nothing." and shows_whole_move(tab, 568, 320)

  // Any sooner, it would be dropped as the rest of a double tap.
  wait(1s)
  press_with(tab, pointer, "Wake up")
  expect tab.count(css(".face.bone")) == 2 and tab.texts(css(".find")) == ["bone", "ball"]
  expect shows_whole_move(tab, 568, 320)
}

test "a phone on its side shows each move for three days, from a link's warning on" {
  set_time_limit(120s)
  link = each(fetch_link, "/?yard=7&dog=pepper")
  tab = open_game(link, :reduced_1_fps, saved: days_of_bluffing(3), size: (844, 390))
  expect tab.is_visible("Go back to it") and shows_whole_move(tab, 844, 390)
  for move in (bone_in_reach + "d1 s .").words() {
    play_by_keys(tab, move)
    expect shows_whole_move(tab, 844, 390)
  }
}

test "the longest prompt and three waiting finds still fit a phone, either way up" {
  tab = open_game("/", :moving_1_fps, saved: fetch_week(idle_day.repeat(2) + "p5 p5 p5"))
  expect prompt(tab).starts_with("Fetch!") and prompt(tab).ends_with("will be lost.")
  tab.resize(844, 390)
  expect tab.count(css(".find")) == 3 and shows_whole_move(tab, 844, 390)
  tab.resize(320, 640)
  expect tab.count(css(".tag")) == 2 and is_within(tab, ".tag, .tags li", window_of(320, 1000))
}

// The corners of the sizes that are promised, and each side of the widths where the layout changes.
const sideways_sizes: List<(Int, Int)> = [
  (568, 290),
  (568, 430),
  (639, 290),
  (640, 290),
  (833, 290),
  (1600, 290),
  (1600, 430),
]

// No prompt is longer than this one, which names a golden card that's tagged Wednesday twice over.
// Three finds are waiting too.
fn wordiest_dusk() -> Playthrough {
  var week = fetch_week(idle_day.repeat(2) + "p5 p5 p5")
  loop {
    held = week.replay().stash.mouth[0]
    if held.is_golden and held.tag == :wednesday { return week }
    week.seed += 1
  }
}

test "on any screen on its side, and at any point in the week, the whole move is in view" {
  set_time_limit(240s)
  pointer = each(Pointer.finger, Pointer.mouse)
  tab = open_game(fetch_link, :reduced_1_fps, pointer: pointer, size: (568, 290))

  // The last raid has the longest button, and a score of three figures.
  weeks = [wordiest_dusk(), fetch_week(legendary_days.join(" . "), neighbor: :baron)]
    + [0, 4, 7, 11, 19, 26, 33].map(moves => random_play(moves, moves, moves % 2 == 1))
  for week in weeks {
    store_week(tab, week)
    for (width, height) in sideways_sizes {
      tab.resize(width, height)
      expect shows_whole_move(tab, width, height)
    }
  }
}

test "a link's warning can only push the tools out of view, and only under 390 high" {
  set_time_limit(120s)
  (pointer, saved) = (each(Pointer.finger, Pointer.mouse), days_of_bluffing(1))
  link = "/?yard={wordiest_dusk().seed}&fetch=1"
  tab = open_game(link, :reduced_1_fps, saved: saved, pointer: pointer, size: (568, 290))
  for width in [568, 639, 640, 833] {
    tab.resize(width, 290)
    expect is_within(tab, ".link-warning, {yard_and_mouth}", window_of(width, 290))
    tab.resize(width, 390)
    expect tab.is_visible("Go back to it") and shows_whole_move(tab, width, 390)
  }
}

test "a week that's begun from further down the page starts in view" {
  set_time_limit(120s)
  finished = fetch_week(idle_day.repeat(7))
  tab = open_game("/", :reduced_1_fps, saved: finished, pointer: :finger, size: (568, 290))
  tab.scroll_by(css(".verdict"), 0.0, 100.0)
  for target in each("Retry this yard", "Play again,Baron").split(',') { tab.tap(target) }
  expect shows_whole_move(tab, 568, 290)
}

// ---- A hole's name and eyes ----

// The lowest cards, with their shadows, end 680 down a picture that's 760 tall.
fn are_labels_below_cards(tab: BrowserTab) -> Bool {
  (stage, picture) = (tab.bounding_box(css(".stage")), tab.bounding_box(css("#yard")))
  floor = picture.y + picture.height * 680.0 / 760.0
  below = BoundingBox { ..stage, y: floor, height: stage.y + stage.height - floor }
  is_within(tab, ".hole .name, .forecast, .forecast > *", below)
}

test "on a short screen, no name or eye is over a card" {
  set_time_limit(120s)
  (width, height) = each((802, 293), (667, 331))
  tab = open_game(fetch_link, :reduced_1_fps, pointer: :finger, size: (width, height))
  play_by_keys(tab, two_in_reach)
  wait(1s)
  expect [670.0, 680.0].map(y => paper_kind(pixel(tab, "#yard", 70.0, y)) else "") == ["bone", ""]
  expect tab.texts(css(".hole .name")) == ["Poppy", "Daisy", "Clover", "Tulip", "Iris"]
  expect are_labels_below_cards(tab) and shows_whole_move(tab, width, height)
}

test "on any screen, each hole's name and eyes are clear of the cards and of the next hole's" {
  set_time_limit(120s)
  pointer = each(Pointer.finger, Pointer.mouse)
  tab = open_game(fetch_link, :reduced_1_fps, pointer: pointer, size: (568, 290))
  others: List<(Int, Int)> = [
    (320, 290), (320, 568), (568, 480), (568, 481), (833, 481), (1280, 800),
  ]
  for (width, height) in sideways_sizes + [(700, 320), (700, 350), (700, 380)] + others {
    tab.resize(width, height)
    expect are_labels_below_cards(tab)
    for spot in Spot.all {
      hole = ".hole.{spot.name}"
      expect is_within(tab, "{hole} :is(.name, .forecast > *)", tab.bounding_box(css(hole)))
    }

    // They mustn't be made to fit by shrinking them past reading.
    expect tab.bounding_boxes(css(".hole .name, .forecast svg")).all(box => box.height >= 11.0)
  }
}

// ---- A refusal's reason ----

const covered = "That card is covered. Only a hole's top card can come out."

// It's on the screen, and in just one place for a screen reader to announce.
fn is_reason_in_view(tab: BrowserTab, reason: Str, width: Int, height: Int) -> Bool {
  prompt(tab).ends_with(reason)
    and is_within(tab, ".turn [role=status]", window_of(width, height))
    and tab.screen().split_text(reason).list().size == 2
}

test "a refusal from further down the page shows its reason, and the keys still work" {
  set_time_limit(120s)
  pointer = each(Pointer.finger, Pointer.mouse)
  (tool, target, reason) = each(
    ("", "Get the bone tagged Wednesday", covered),
    ("d", css(".hole.clover"), "There's nothing in that hole."),
  )
  tab = open_game(fetch_link, :reduced_1_fps, pointer: pointer, size: (844, 390))
  play_by_keys(tab, "q1 q1 {tool}")
  tab.scroll_by(css(".stage"), 0.0, 200.0)
  expect tab.bounding_box(css(".turn [role=status]")).y < 0.0
  press_with(tab, pointer, target)
  expect is_reason_in_view(tab, reason, 844, 390)
  expect pile(tab, :poppy) == "sock on bone tagged Wednesday"
  expect heading(tab) == "Monday afternoon dig 3 of 4"
  tab.press("u")
  expect saved_week(tab) == fetch_week("q1")
}

// Each is a week so far, the keys that get ready, the key that's refused, and why.
const refusals: List<(Text, Text, Text, Text)> = [
  ("q1", "", "s", "You can't do that now."),
  ("q1", "d", "1", "Your mouth is full. It only holds two cards."),
  ("q1 q1 q1 p4", "", "3", "There's nothing in that hole."),
  ("q1 q2 q5 p4 13 31", "", "1", "You're too tired to move any more tonight."),
  ("q1 q2 q5 p4 s . p3 w4 w2 q2 s . q1 q4", "", "f", covered),
  ("q4 q4 q2 p1 24 s . q4 q4 q2 p1 24 s . q4", "", "4", "That hole is full. Try another."),
]

// The prompt is above the screen at the foot of the page, and below it at the top of a short one.
test "wherever the page is scrolled, every refusal shows its reason, and so does its repeat" {
  set_time_limit(240s)
  (width, height) = each((568, 290), (320, 290), (320, 568), (1280, 481))
  tab = open_game(fetch_link, :reduced_1_fps, size: (width, height))
  for (script, ready, key, why) in refusals {
    store_week(tab, fetch_week(script))
    play_by_keys(tab, ready)
    for distance in [2000.0, -2000.0, 2000.0] {
      tab.scroll_by(css("main"), 0.0, distance)
      tab.press(key)
      expect is_reason_in_view(tab, why, width, height)
      expect saved_week(tab) == fetch_week(script)
    }
  }
}

// Showing the reason can bring another button under the pointer. Stet drops a quick press on that.
test "the second half of a refused double click or tap changes nothing" {
  set_time_limit(240s)
  pointer = each(Pointer.finger, Pointer.mouse)

  // The middle of "Get it" is below Undo, and its left edge is below "Go to sleep".
  (script, across) = each(("q1 q1", 30.0), ("q1 q1 q5 p4", 2.0))
  tab = open_game(fetch_link, :reduced_1_fps, pointer: pointer, size: (844, 390))
  play_by_keys(tab, script)
  for distance in 100..=260 by 40 {
    wait(1s)
    tab.scroll_by(css(".stage"), 0.0, F64(distance) + tab.bounding_box(css("main")).y)
    button = tab.bounding_box(css(".tags button"))
    (x, y) = (button.x + across, button.y + button.height / 2.0)
    if pointer == :mouse {
      tab.point_at(css(".tags button"), across, button.height / 2.0)
      tab.double_click(css(".tags button"))
    } else {
      for _ in 0..2 {
        page = tab.bounding_box(css("main"))
        tab.finger_down(css("main"), x - page.x, y - page.y)
        tab.finger_up()
      }
    }

    expect is_reason_in_view(tab, covered, 844, 390)
    expect saved_week(tab) == fetch_week(script)
  }
}
