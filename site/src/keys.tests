import test_tabs { css, wait }
import ./driver {
  days_with_button, fetch_link, fetch_week, heading, open_game, pile, plain_link, play_by_keys,
  prompt, saved_week, score, tag_list,
}
import ./rules/helpers { bone_stolen, idle_day, two_in_reach }

with test_tabs

test "a day and a night can be played by keys alone" {
  tab = open_game(plain_link, :moving_4_fps)
  play_by_keys(tab, "w 4 p 1 2 u q 3 5 4 2 s s")
  wait(5s)
  expect prompt(tab) == "Biscuit raided Clover and stole a bone."
  tab.press("s")
  expect pile(tab, :daisy) == "sock" and pile(tab, :iris) == "ball"
  expect heading(tab) == "Tuesday dawn dig 1 of 4"
}

test "a held key digs once, and a missing card can't be chosen" {
  tab = open_game(plain_link, :moving_4_fps)
  tab.press("1")
  tab.key_down("2")
  tab.key_repeat("2")
  tab.key_up("2")
  tab.press("w")
  expect prompt(tab) == "Pick a hole to bury the ball."
}

test "keys don't dig behind the help" {
  tab = open_game(plain_link, :moving_4_fps)
  tab.click("How to play")
  tab.press("1")
  tab.click("Let's dig")
  expect pile(tab, :poppy) == "empty"
}

test "choosing a card at midnight doesn't drop the one that you've lifted" {
  tab = open_game(plain_link, :moving_4_fps)
  play_by_keys(tab, "3 3 p 5 5 3 q 1")
  expect pile(tab, :poppy) == "sock" and pile(tab, :clover) == "bone"
}

test "at each step of a night, the keys for the day's tools change nothing" {
  set_time_limit(120s)
  tab = open_game(plain_link, :moving_4_fps)
  play_by_keys(tab, "3 3 p 5")

  // These are the last dig, a refused lift, a lift, a move, a second lift and going to sleep.
  for step in ["5", "1", "3", "1", "3", "s"] {
    play_by_keys(tab, step)
    before = tab.screen()
    for command in commands.filter(command => command.id is :choose(_)) {
      tab.press(command.keys)
      expect tab.screen() == before
    }
  }
}

test "F fetches today's card though Pretend is chosen, and he sees that dig" {
  set_time_limit(120s)
  tab = open_game(fetch_link, :reduced_1_fps)
  play_by_keys(tab, two_in_reach)
  expect score(tab) == 6 and tab.texts(css(".turn [aria-pressed=true]")) == ["Pretend"]
  expect days_with_button(tab) == ["Wednesday", "Friday"]
  tab.press("f")
  expect score(tab) == 31 and tag_list(tab)[0] == "Wednesday bone: fetched"
  expect tab.texts(css(".diary li"))[3] == "Dug up a bone at Poppy seen"
  tab.press("s")
  expect prompt(tab) == "Pepper raided Poppy and found nothing."
}

test "after a press of the wrong card's button, U and F fetch the right one" {
  tab = open_game("/", :moving_1_fps, saved: fetch_week(two_in_reach))
  tab.click("Get the sock tagged Friday")
  play_by_keys(tab, "u f")
  expect score(tab) == 31 and saved_week(tab) == fetch_week(two_in_reach + "d1")
}

test "F is refused as its button is, and leaves the chosen tool" {
  script = "q1 q2 q5 p4 s . p3 w4 w2 q2 s ."
  tab = open_game("/", :moving_1_fps, saved: fetch_week(script))
  play_by_keys(tab, "p f")
  expect prompt(tab).ends_with("Your mouth is full. It only holds two cards.")
  expect tab.texts(css(".turn [aria-pressed=true]")) == ["Pretend"]
  expect saved_week(tab) == fetch_week(script)
}

// No card is due, with one held or buried. Then the one that's due is held, stolen or missed, and
// last he has raided.
test "F does nothing unless today's card has a button" {
  set_time_limit(120s)
  script = each(
    "",
    "q1 q2",
    idle_day.repeat(2),
    bone_stolen + idle_day,
    two_in_reach + "p3",
    two_in_reach + "p3 s",
  )
  tab = open_game("/", :moving_1_fps, saved: fetch_week(script))
  before = tab.screen()
  tab.press("f")
  expect tab.screen() == before and saved_week(tab) == fetch_week(script)
}

test "F does nothing in a plain week" {
  set_time_limit(120s)
  tab = open_game(each("/?yard=7", "/?yard=7&dog=pepper"), :reduced_1_fps)
  for script in ["", two_in_reach] {
    play_by_keys(tab, script)
    before = tab.screen()
    tab.press("f")
    expect tab.screen() == before
  }
}
