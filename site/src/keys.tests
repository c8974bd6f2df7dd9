import test_tabs { css, wait }
import ./driver { open_yard, pile, prompt }

with test_tabs

test "a day and a night can be played by keys alone" {
  tab = open_yard()
  for key in "w 4 p 1 2 u q 3 5 4 2 s s".split(' ') { tab.press(key) }
  wait(5s)
  expect prompt(tab) == "Biscuit raided Clover and stole a bone."
  tab.press("s")
  expect pile(tab, :daisy) == "sock" and pile(tab, :iris) == "ball"
  expect tab.texts(css(".turn h2")) == ["Tuesday dawn dig 1 of 4"]
}

test "a held key digs once, and a missing card can't be chosen" {
  tab = open_yard()
  tab.press("1")
  tab.key_down("2")
  tab.key_repeat("2")
  tab.key_up("2")
  tab.press("w")
  expect prompt(tab) == "Pick a hole to bury the ball."
}

test "keys don't dig behind the help" {
  tab = open_yard()
  tab.click("How to play")
  tab.press("1")
  tab.click("Let's dig")
  expect pile(tab, :poppy) == "empty"
}

test "choosing a card at midnight doesn't drop the one that you've lifted" {
  tab = open_yard()
  for key in "3 3 p 5 5 3 q 1".split(' ') { tab.press(key) }
  expect pile(tab, :poppy) == "sock" and pile(tab, :clover) == "bone"
}

test "at each step of a night, the keys for the day's tools change nothing" {
  set_time_limit(120s)
  tab = open_yard()
  for key in "3 3 p 5".split(' ') { tab.press(key) }

  // These are the last dig, a refused lift, a lift, a move, a second lift and going to sleep.
  for step in "5 1 3 1 3 s".split(' ') {
    tab.press(step)
    before = tab.screen()
    for command in commands.filter(command => command.id is :choose(_)) {
      tab.press(command.keys)
      expect tab.screen() == before
    }
  }
}
