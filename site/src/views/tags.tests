import test_tabs { css, wait }
import ../driver {
  fetch_week, open_fetch_yard, open_with_save, pick, play_by_keys, score, tag_list,
}
import ../rules/helpers { bone_in_reach, bone_stolen, idle_day }

with test_tabs

test "Monday's list has only Monday's find, and a plain week has no list" {
  tab = open_fetch_yard()
  expect tag_list(tab) == ["Wednesday bone: in your mouth"]
  tab.visit(each("/?yard=7", "/?yard=7&fetch=0"))
  expect tab.count(css(".tags, .tag")) == 0
}

test "the list follows each card, and says how many lie on it" {
  set_time_limit(120s)
  tab = open_fetch_yard()
  play_by_keys(tab, "q1 q2 q5 p4 s . p3 q2 w2 q5")
  expect score(tab) == 6
  expect tag_list(tab)
    == ["Wednesday bone: in Poppy, on top", "Sunday sock: in Daisy, under 1 card"]
  pick(tab, [:daisy])
  expect tag_list(tab)[1] == "Sunday sock: in Daisy, on top"
  pick(tab, [:daisy, :poppy])
  expect tag_list(tab)[0] == "Wednesday bone: lifted from Poppy"
  play_by_keys(tab, "1 s . q5 q4 q4 d1")
  expect score(tab) == 31 and tab.texts(css(".face:not(.vacant)")) == ["bone"]
  expect tag_list(tab) == [
    "Wednesday bone: fetched",
    "Sunday sock: in Daisy, under 1 card",
    "Friday sock: in Iris, on top",
  ]
}

test "a miss stays one through a midnight move, until its dig is undone" {
  tab = open_with_save(fetch_week(bone_in_reach))
  play_by_keys(tab, "p1 14")
  expect score(tab) == 12 and tag_list(tab)[0] == "Wednesday bone: missed"
  play_by_keys(tab, "u u")
  expect tag_list(tab)[0] == "Wednesday bone: in Poppy, on top"
}

test "the list tells of a theft only once the raid has been shown" {
  tab = open_with_save(fetch_week("q3 q2 q2 p5"))
  tab.click("Go to sleep")
  expect tag_list(tab) == ["Wednesday bone: in Clover, on top"]
  wait(5s)
  expect tag_list(tab) == ["Wednesday bone: stolen"]
}

test "a stolen card is still listed as stolen after its day" {
  tab = open_with_save(fetch_week(bone_stolen + idle_day.repeat(2)))
  expect score(tab) == 0
  expect tag_list(tab) == [
    "Wednesday bone: stolen",
    "Sunday sock: in your mouth",
    "Friday sock: tidied away",
    "Saturday golden bone: waiting",
  ]
}
