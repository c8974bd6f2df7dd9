import test_tabs { BrowserTab, TestColor, css, role }
import ../driver {
  days_of_bluffing, fetch_week, miss_save, open_game, paper_kind, pixel, plain_link, play_by_keys,
  play_tidy_week, prompt, saved_week, score, tag_list,
}
import ../rules/helpers { idle_day, legendary_days }

with test_tabs

fn figures(tab: BrowserTab, side: Side) -> Text {
  tab.texts(css(".side-{side.name} strong")).join(" ")
}

fn color(tab: BrowserTab, side: Side, percent: F64, y: F64) -> TestColor {
  pixel(tab, ".side-{side.name} canvas", percent, y, height: 430.0)
}

// How many cards in each hole are at least half colored. The point is clear of their markings.
fn drawn_cards(tab: BrowserTab, side: Side) -> List<Int> {
  Spot.all.map(spot => [0, 1, 2, 3, 4, 5, 6].count(level => {
    found = color(tab, side, F64(spot.x) - 3.2, 381.0 - 39.0 * F64(level))
    paper_kind(found) is not none or (found.r, found.g, found.b) == (0xcf, 0xc6, 0xff)
  }))
}

fn crossed_holes(tab: BrowserTab) -> List<Spot> {
  Spot.all.filter(spot => color(tab, :mental, F64(spot.x), 107.0).g < 100)
}

test "the week ends with a score, and his mental map beside the truth" {
  set_time_limit(120s)
  tab = open_game(plain_link, :moving_1_fps)
  expect tab.count(css(".side-mental")) == 0
  play_tidy_week(tab)
  expect tab.texts(css(".verdict")) == [
    "112 Master of Misdirection You fooled Biscuit on 4 of 7 nights, and he stole 6 cards. "
      + "Legend of the Lawn starts at 130 points. Play again Retry this yard Share it",
  ]
  expect figures(tab, :mental) == "0 ½ 0 0 ½" and drawn_cards(tab, :mental) == [0, 1, 0, 0, 1]
  expect figures(tab, :truth) == "0 1 0 7 7" and drawn_cards(tab, :truth) == [0, 1, 0, 7, 7]
  expect crossed_holes(tab) == []

  tab.click(role(:tab, "Thu"))
  expect figures(tab, :mental) == "1½ 2 0 1 0" and drawn_cards(tab, :mental) == [2, 2, 0, 1, 0]
  expect figures(tab, :truth) == "0 2 0 6 2" and drawn_cards(tab, :truth) == [0, 2, 0, 6, 2]
  expect crossed_holes(tab) == [:daisy]
  expect tab.texts(css(".story p"))
    == ["Biscuit raided Daisy and stole two socks. It was the fullest hole on his map."]
}

test "he can believe in eight cards, and his map then gives the figure and draws seven" {
  set_time_limit(120s)
  tab = open_game("/?yard=7&dog=pepper", :reduced_1_fps)
  play_by_keys(tab, "q3 q3 q3 p3 s . ".repeat(4) + "q3 q3 q3 p3 s")
  expect prompt(tab)
    == "Pepper raided Clover and stole a golden sock and a sock. He saw 5 more down there!"
  play_by_keys(tab, ". " + "p3 p3 p3 p3 s . ".repeat(2))
  tab.click(role(:tab, "Sat"))
  expect figures(tab, :mental) == "0 0 8 0 0" and drawn_cards(tab, :mental) == [0, 0, 7, 0, 0]
  expect figures(tab, :truth) == "0 0 5 0 0"
}

test "at the week's end the keys do nothing, and each night gives his reason" {
  set_time_limit(120s)
  tab = open_game(plain_link, :reduced_1_fps)
  play_by_keys(tab, "p1 p2 p2 p5 s . q3 p5 p2 p4 s . " + idle_day.repeat(5))
  (before, week) = (tab.screen(), saved_week(tab))
  for key in ["s", "1", "u", "f"] {
    tab.press(key)
    expect tab.screen() == before and saved_week(tab) == week
  }

  tab.click(role(:tab, "Mon"))
  expect tab.texts(css(".story p")) == [
    "Biscuit raided Poppy and found nothing. "
      + "With no hunch at all, he tried the hole that he'd ignored for longest.",
  ]
  tab.click(role(:tab, "Tue"))
  expect figures(tab, :mental) == "0 0 1 1 1" and figures(tab, :truth) == "0 0 1 0 0"
  expect tab.texts(css(".story p")) == [
    "Biscuit raided Tulip and found nothing. "
      + "His best hunches were tied, and this one had the freshest clue.",
  ]
}

test "a tab that catches up with another finished week draws that week's maps" {
  set_time_limit(120s)
  tab = open_game(plain_link, :moving_1_fps)
  play_tidy_week(tab)
  miss_save(tab, days_of_bluffing(7))
  tab.click("Retry this yard")
  expect figures(tab, :truth) == "0 0 0 0 0" and drawn_cards(tab, :truth) == [0, 0, 0, 0, 0]
}

test "a fetch week's end has its own ranks, each tag's fate, and the fetch in that night's story" {
  tab = open_game("/", :moving_1_fps, saved: fetch_week(idle_day.repeat(7)))
  expect tab.texts(css(".verdict")) == [
    "25 Generous Neighbor 0 points for sets, and 25 for fetches. "
      + "You fooled Pepper on 7 of 7 nights, and he stole 0 cards. "
      + "Good Dog starts at 40 points. Play again Retry this yard Share it",
  ]
  expect tag_list(tab) == [
    "Wednesday bone: fetched",
    "Sunday sock: tidied away",
    "Friday sock: tidied away",
    "Saturday golden bone: tidied away",
  ]
  tab.click(role(:tab, "Wed"))
  expect tab.texts(css(".story li")).last() == "Fetched the bone, for 25 points."
}

// The score after each raid.
fn play_legendary_week(tab: BrowserTab) -> List<Int> {
  legendary_days.filter_map(script => {
    play_by_keys(tab, script + " .")
    score(tab)
  })
}

test "the same week earns 229 with fetch and 154 without, and each is a best score" {
  set_time_limit(120s)
  tab = open_game("/?yard=7&dog=baron&fetch=1", :reduced_1_fps)
  expect play_legendary_week(tab) == [0, 6, 41, 73, 110, 151, 229]
  expect tab.texts(css(".medal, .verdict h2, .verdict b"))
    == ["229", "Legend of the Lawn", "154 points for sets, and 75 for fetches."]
  expect tag_list(tab) == [
    "Wednesday bone: fetched",
    "Sunday sock: fetched",
    "Friday sock: fetched",
    "Saturday golden bone: missed",
  ]

  tab.visit("/?yard=7&dog=baron")
  expect play_legendary_week(tab).last() == 154 and tag_list(tab) == []
  tab.click("Play again")
  expect tab.texts(css("[aria-label=Baron] .badge")) == ["Your best: 154"]
  tab.click("Play fetch")
  expect tab.texts(css("[aria-label=Baron] .badge")) == ["Your best: 229"]
  expect tab.count(css(".badge")) == 1
}
