import test_tabs { css }
import ./driver { careless_monday, open_yard, pick, pile, prompt, sleep_through_raid }

with test_tabs

test "he steals the top two cards of the hole that he watched" {
  tab = open_yard()
  careless_monday(tab)
  sleep_through_raid(tab)
  expect prompt(tab)
    == "Biscuit raided Clover and stole a ball and a sock. He saw 1 more down there!"
  expect tab.texts(css(".face")) == ["ball", "sock"]
  expect pile(tab, :clover) == "bone"
  tab.click("Wake up")
  expect tab.texts(css(".robbed")) == ["Mon −2"] and tab.texts(css(".today")) == ["Tue"]
  expect prompt(tab) == "Pick a hole to bury the sock."
}

test "a bluff in his sight draws him away from digs that he missed" {
  tab = open_yard()
  pick(tab, [:tulip, :daisy, :iris, :poppy])
  sleep_through_raid(tab)
  expect prompt(tab) == "Biscuit raided Poppy and found nothing."
  expect tab.texts(css(".diary li")) == [
    "Buried a bone at Tulip",
    "Buried a sock at Daisy",
    "Buried a ball at Iris",
    "Pretended at Poppy seen",
  ]
  tab.click("Wake up")
  pick(tab, [:daisy, :tulip])
  expect tab.texts(css(".score")) == ["0 points"]
  pick(tab, [:daisy])
  expect tab.texts(css(".score")) == ["6 points"]
}

test "there are two midnight moves, and putting a card back isn't one" {
  tab = open_yard()
  careless_monday(tab)
  pick(tab, [:clover])
  expect prompt(tab) == "Where should the ball go? Pick Clover again to put it back."
  pick(tab, [:clover])
  expect tab.texts(css(".turn h2")) == ["Midnight 2 moves left"]
  pick(tab, [:clover, :poppy, :clover, :poppy, :clover])
  expect prompt(tab) == "You're too tired to move any more tonight."
  expect pile(tab, :poppy) == "sock on ball" and pile(tab, :clover) == "bone"
}

test "a card that's lifted at bedtime stays in its hole" {
  tab = open_yard()
  pick(tab, [:tulip, :daisy, :iris, :poppy, :tulip])
  sleep_through_raid(tab)
  tab.click("Wake up")
  pick(tab, [:iris, :iris, :iris, :iris, :clover])
  expect prompt(tab) == "There's nothing in that hole."
  expect pile(tab, :tulip) == "bone"
}
