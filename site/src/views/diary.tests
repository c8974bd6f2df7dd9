import test_tabs { css }
import ../driver { fetch_week, open_game, play_by_keys }
import ../rules/helpers { bone_in_reach, bone_stolen, idle_day }

with test_tabs

test "a fetch or a miss comes between the last dig and the midnight moves, and undo erases it" {
  tab = open_game("/", :moving_1_fps, saved: fetch_week(bone_in_reach))
  play_by_keys(tab, "p1 14")
  expect tab.texts(css(".diary li"))[3..6]
    == ["Pretended at Poppy seen", "Missed the bone.", "Moved a bone, Poppy to Tulip"]
  play_by_keys(tab, "u u")
  expect tab.texts(css(".diary li b")) == []
  play_by_keys(tab, "d1")
  expect tab.texts(css(".diary li"))[3..5]
    == ["Dug up a bone at Poppy seen", "Fetched the bone, for 25 points."]
}

test "the diary keeps each day's fetch or miss, and says why a card wasn't there" {
  saved = fetch_week(bone_stolen + idle_day.repeat(5) + "p5 p5 p5 p5 s")
  tab = open_game("/", :moving_1_fps, saved: saved)
  expect tab.texts(css(".diary li b")) == [
    "Fetched the sock, for 25 points.",
    "Missed the golden bone, which was tidied away.",
    "Missed the sock, which was tidied away.",
    "Missed the bone, which was stolen.",
  ]
}
