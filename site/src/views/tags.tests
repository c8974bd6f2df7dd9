import test_tabs { css, wait }
import ../driver {
  days_with_button, drawn_pile, fetch_link, fetch_week, heading, held, miss_save, open_game, pick,
  pile, play_by_keys, prompt, saved_week, score, tag_list,
}
import ../rules/helpers { bone_in_reach, bone_stolen, idle_day, legendary_days, two_in_reach }
import ../rules/yard { Spot }

with test_tabs

test "Monday's list has only Monday's find, and a plain week has no list" {
  tab = open_game(fetch_link, :reduced_1_fps)
  expect tag_list(tab) == ["Wednesday bone: in your mouth"]
  tab.visit(each("/?yard=7", "/?yard=7&fetch=0"))
  expect tab.count(css(".tags, .tag")) == 0
}

test "the list follows each card, and says how many lie on it" {
  set_time_limit(120s)
  tab = open_game(fetch_link, :reduced_1_fps)
  play_by_keys(tab, "q1 q2 q5 p4 s . p3 q2 w2 q5")
  expect score(tab) == 6
  expect tag_list(tab)
    == ["Wednesday bone: in Poppy, on top", "Sunday sock: in Daisy, under 1 card"]
  pick(tab, [:daisy])
  expect tag_list(tab)[1] == "Sunday sock: in Daisy, on top"
  pick(tab, [:daisy, :poppy])
  expect tag_list(tab)[0] == "Wednesday bone: lifted from Poppy"
  play_by_keys(tab, "1 s . q5 q4 q4 d1")
  expect score(tab) == 31 and held(tab) == ["bone"]
  expect tag_list(tab) == [
    "Wednesday bone: fetched",
    "Sunday sock: in Daisy, under 1 card",
    "Friday sock: in Iris, on top",
  ]
}

test "a miss stays one through a midnight move, until its dig is undone" {
  tab = open_game("/", :moving_1_fps, saved: fetch_week(bone_in_reach))
  play_by_keys(tab, "p1 14")
  expect score(tab) == 12 and tag_list(tab)[0] == "Wednesday bone: missed"
  play_by_keys(tab, "u u")
  expect tag_list(tab)[0] == "Wednesday bone: in Poppy, on top"
}

test "the list tells of a theft only once the raid has been shown" {
  tab = open_game("/", :moving_1_fps, saved: fetch_week("q3 q2 q2 p5"))
  tab.click("Go to sleep")
  expect tag_list(tab) == ["Wednesday bone: in Clover, on top"]
  wait(5s)
  expect tag_list(tab) == ["Wednesday bone: stolen"]
}

test "a stolen card is still listed as stolen after its day" {
  tab = open_game("/", :moving_1_fps, saved: fetch_week(bone_stolen + idle_day.repeat(2)))
  expect score(tab) == 0
  expect tag_list(tab) == [
    "Wednesday bone: stolen",
    "Sunday sock: in your mouth",
    "Friday sock: tidied away",
    "Saturday golden bone: waiting",
  ]
}

const get_bone = "Get the bone tagged Wednesday"

test "a buried card gets a button, which a full mouth refuses at no cost" {
  tab = open_game(fetch_link, :reduced_1_fps)
  expect days_with_button(tab) == []
  pick(tab, [:poppy])
  expect tab.texts(css(".tags button")) == ["Get it"]
  tab.click(get_bone)
  expect prompt(tab) == "Your mouth is full. It only holds two cards."
  expect held(tab) == ["sock", "ball"] and pile(tab, :poppy) == "bone tagged Wednesday"
  expect heading(tab) == "Monday morning dig 2 of 4"
}

test "by day a press digs the card up, whichever tool is chosen, and can be undone" {
  set_time_limit(120s)
  tab = open_game(fetch_link, :reduced_1_fps)
  play_by_keys(tab, "q1 q2 " + each("q", "p", "d"))
  tab.click(get_bone)
  expect saved_week(tab) == fetch_week("q1 q2 d1")
  for _ in 0..2 {
    expect tab.count(css(".mouth button")) == 2 and tab.name_of(css(".mouth .ball")) == "ball"
    expect tab.name_of(css(".mouth .bone")) == "bone tagged Wednesday"
    expect pile(tab, :poppy) == "empty" and heading(tab) == "Monday dusk dig 4 of 4"
    expect tab.texts(css(".diary li"))[2] == "Dug up a bone at Poppy seen"
    expect tag_list(tab) == ["Wednesday bone: in your mouth"] and days_with_button(tab) == []
    tab.reload()
  }

  tab.click("Undo")
  expect pile(tab, :poppy) == "bone tagged Wednesday" and tab.is_visible(get_bone)
  expect heading(tab) == "Monday afternoon dig 3 of 4"
}

test "at midnight a press lifts the card, and from bedtime to dawn there's no button" {
  set_time_limit(120s)
  tab = open_game("/", :moving_1_fps, saved: fetch_week("q1 q2 q5 p4"))
  tab.click(get_bone)
  expect tag_list(tab) == ["Wednesday bone: lifted from Poppy"] and days_with_button(tab) == []
  expect heading(tab) == "Midnight 2 moves left"
  pick(tab, [:clover])
  expect heading(tab) == "Midnight 1 move left"
  tab.click(get_bone)
  pick(tab, [:poppy])
  tab.click(get_bone)
  expect prompt(tab) == "You're too tired to move any more tonight."
  expect heading(tab) == "Midnight 0 moves left" and held(tab) == []
  expect saved_week(tab) == fetch_week("q1 q2 q5 p4 13 31")
  tab.click("Go to sleep")
  expect tab.is_visible("Shh…") and days_with_button(tab) == []
  wait(5s)
  expect prompt(tab) == "Pepper raided Tulip and found nothing." and days_with_button(tab) == []
  tab.click("Wake up")
  expect days_with_button(tab) == ["Wednesday"]
}

test "a press puts back another card that's lifted, at no cost" {
  tab = open_game("/", :moving_1_fps, saved: fetch_week("q1 q2 q5 p4"))
  pick(tab, [:iris])
  expect held(tab) == ["ball"]
  tab.click(get_bone)
  expect tag_list(tab) == ["Wednesday bone: lifted from Poppy"]
  expect heading(tab) == "Midnight 2 moves left" and tab.count(css(".face.ball")) == 0
  wait(3s)
  expect drawn_pile(tab, :iris) == ["ball"] and drawn_pile(tab, :poppy) == []
}

test "a press never takes the card that lies on the one you asked for" {
  script = each("q1 q1", "q1 q1 q5 p4")
  tab = open_game("/", :moving_1_fps, saved: fetch_week(script))
  before = held(tab)
  tab.click(get_bone)
  expect prompt(tab) == "That card is covered. Only a hole's top card can come out."
  expect held(tab) == before and saved_week(tab) == fetch_week(script)
  expect tag_list(tab) == ["Wednesday bone: in Poppy, under 1 card"]
}

test "a refused press leaves a lifted card lifted, even one from the same hole" {
  (spot, card, why) = each(
    (Spot.poppy, "sock", "The card that you've lifted would go back on top of that one."),
    (Spot.iris, "ball", "That card is covered. Only a hole's top card can come out."),
  )
  tab = open_game("/", :moving_1_fps, saved: fetch_week("q1 q1 q5 p4"))
  pick(tab, [spot])
  tab.click(get_bone)
  expect prompt(tab) == why and held(tab) == [card] and heading(tab) == "Midnight 2 moves left"
  pick(tab, [:clover])
  expect pile(tab, :clover) == card
}

test "a lifted card is out of the picture and the list's count, but a reload puts it back" {
  set_time_limit(120s)
  tab = open_game(fetch_link, :reduced_1_fps)
  play_by_keys(tab, "q1 q1 q1 p4")
  expect tag_list(tab) == ["Wednesday bone: in Poppy, under 2 cards"]
  pick(tab, [:poppy])
  wait(2s)
  expect held(tab) == ["ball"] and drawn_pile(tab, :poppy) == ["bone", "sock"]
  expect tag_list(tab) == ["Wednesday bone: in Poppy, under 1 card"]
  expect pile(tab, :poppy) == "ball on sock on bone tagged Wednesday"
  tab.click(get_bone)
  expect prompt(tab) == "That card is covered. Only a hole's top card can come out."
  expect held(tab) == ["ball"]
  tab.reload()
  expect held(tab) == [] and heading(tab) == "Midnight 2 moves left"
  expect tag_list(tab) == ["Wednesday bone: in Poppy, under 2 cards"]
}

test "a press gets its own line's card, and the keys still work after it" {
  tab = open_game("/", :moving_1_fps, saved: fetch_week(two_in_reach))
  expect days_with_button(tab) == ["Wednesday", "Friday"]
  tab.click("Get the sock tagged Friday")
  expect tag_list(tab)
    == ["Wednesday bone: missed", "Sunday sock: stolen", "Friday sock: in your mouth"]
  expect tab.texts(css(".diary li"))[3] == "Dug up a sock at Iris"
  expect days_with_button(tab) == [] and score(tab) == 6
  expect tab.is_focused(css(".tags"))
  tab.press("u")
  expect saved_week(tab) == fetch_week(two_in_reach)
}

test "the week's end has no buttons" {
  saved = fetch_week(legendary_days.join(" . ") + " .", neighbor: :baron)
  tab = open_game("/", :moving_1_fps, saved: saved)
  expect tag_list(tab).size == 4 and days_with_button(tab) == []
}

// Here the press would be refused, dig or lift, and in the other tab the sock is on the bone.
test "in a tab that has missed another's moves, a press only brings it up to date" {
  tab = open_game("/", :moving_1_fps, saved: fetch_week(each("q1", "q1 q2", "q1 q2 q5 p4")))
  miss_save(tab, fetch_week("q1 q1"))
  tab.click(get_bone)
  expect saved_week(tab) == fetch_week("q1 q1")
  expect tag_list(tab) == ["Wednesday bone: in Poppy, under 1 card"]
  expect prompt(tab) == "Pick a hole to bury the ball."
}
