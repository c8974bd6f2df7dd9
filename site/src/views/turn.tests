import test_tabs { css }
import ../driver {
  fetch_link, fetch_week, heading, open_game, pick, pile, plain_link, play_by_keys, prompt,
}
import ../rules/helpers { bone_in_reach, bone_stolen, idle_day }

with test_tabs

test "you bury the card that you chose, and pick up the next find" {
  tab = open_game(plain_link, :moving_4_fps)
  expect tab.texts(css(".mouth button")) == ["bone", "sock"]
  expect tab.texts(css(".find")) == ["ball"]
  tab.click("sock")
  expect prompt(tab) == "Pick a hole to bury the sock."
  pick(tab, [:clover])
  expect pile(tab, :clover) == "sock"
  expect tab.texts(css(".mouth button")) == ["bone", "ball"]
  expect heading(tab) == "Monday morning dig 2 of 4"
}

test "pretending twice takes two digs and buries nothing" {
  tab = open_game(plain_link, :moving_4_fps)
  tab.click("Pretend")
  pick(tab, [:clover, :clover])
  expect pile(tab, :clover) == "empty"
  expect heading(tab) == "Monday afternoon dig 3 of 4"
}

test "digging up gives the top card, and a refusal costs no time" {
  tab = open_game(plain_link, :moving_4_fps)
  pick(tab, [:iris])
  tab.click("Dig up")
  pick(tab, [:iris])
  expect prompt(tab) == "Your mouth is full. It only holds two cards."
  tab.click("sock")
  pick(tab, [:iris])
  tab.click("Dig up")
  pick(tab, [:poppy])
  expect prompt(tab) == "There's nothing in that hole."
  expect pile(tab, :iris) == "sock on bone"
  pick(tab, [:iris])
  expect tab.texts(css(".mouth button")) == ["ball", "sock"]
  expect heading(tab) == "Monday dusk dig 4 of 4"
}

test "the last dig warns of a find that's about to be tidied away" {
  tab = open_game(plain_link, :moving_4_fps)
  tab.click("Pretend")
  pick(tab, [:iris, :iris, :iris])
  expect prompt(tab).ends_with("Finds still waiting will be lost.")
  pick(tab, [:iris])
  expect tab.count(css(".find")) == 0 and tab.texts(css(".face")) == ["bone", "sock"]
  expect prompt(tab) == "With your mouth full, you can't move anything tonight."
}

test "a tag can be read on a card that's held, lifted or waiting" {
  set_time_limit(120s)
  tab = open_game(fetch_link, :reduced_1_fps)
  expect tab.texts(css(".mouth .tag")) == ["Wed"]
  expect tab.name_of(css(".mouth .bone")) == "bone tagged Wednesday"
  expect prompt(tab) == "Pick a hole to bury the bone tagged Wednesday."
  play_by_keys(tab, "q1 q2 p5 p4")
  expect tab.texts(css(".tag")) == []
  pick(tab, [:poppy])
  expect tab.texts(css(".mouth .bone .tag")) == ["Wed"]
  play_by_keys(tab, "1 s . p4 p4 p4 p4 s .")
  expect tab.texts(css(".mouth .tag")) == ["Sun"] and tab.texts(css(".find .tag")) == ["Fri"]
}

test "a card in your mouth loses its tag at its own nightfall, and no other" {
  saved = fetch_week(bone_stolen + idle_day.repeat(5) + "p5 p5 p5")
  tab = open_game("/", :moving_1_fps, saved: saved)
  expect tab.texts(css(".mouth .tag")) == ["Sun"]
  play_by_keys(tab, "p5")
  expect tab.texts(css(".face")) == ["sock", "bone"]
}

test "the prompt reminds you of today's card while it's in reach, even through a refusal" {
  tab = open_game("/", :moving_1_fps, saved: fetch_week("q1 q2 q5 p4 s . p3 q2 w2 q5 s ."))
  reminder = "Fetch! Have the bone tagged Wednesday in your mouth at nightfall."
  expect prompt(tab) == "{reminder} Pick a hole to bury the sock tagged Friday."
  play_by_keys(tab, "d1")
  expect prompt(tab) == "{reminder} Your mouth is full. It only holds two cards."

  // It takes two burials to make room, and a dig to get the bone. So one dig is spare, but not two.
  play_by_keys(tab, "p3")
  expect prompt(tab).starts_with(reminder)
  play_by_keys(tab, "p3")
  expect prompt(tab) == "Pick a hole to pretend at. Let him see you!"
}

test "there's no reminder before a card's day, or of a card that has been stolen" {
  tab = open_game("/", :moving_1_fps, saved: fetch_week(each(idle_day, bone_stolen + idle_day)))
  expect prompt(tab).starts_with("Pick a hole")
}

test "midnight's prompt tells of the fetch" {
  tab = open_game("/", :moving_1_fps, saved: fetch_week(bone_in_reach + "d1"))
  expect prompt(tab).starts_with("Fetched the bone, for 25 points. He can't see you now.")
}
