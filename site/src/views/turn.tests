import test_tabs { css }
import ../driver { open_yard, pick, pile, prompt }

with test_tabs

test "you bury the card that you chose, and pick up the next find" {
  tab = open_yard()
  expect tab.texts(css(".mouth button")) == ["bone", "sock"]
  expect tab.texts(css(".find")) == ["ball"]
  tab.click("sock")
  expect prompt(tab) == "Pick a hole to bury the sock."
  pick(tab, [:clover])
  expect pile(tab, :clover) == "sock"
  expect tab.texts(css(".mouth button")) == ["bone", "ball"]
  expect tab.texts(css(".turn h2")) == ["Monday morning dig 2 of 4"]
}

test "pretending twice takes two digs and buries nothing" {
  tab = open_yard()
  tab.click("Pretend")
  pick(tab, [:clover, :clover])
  expect pile(tab, :clover) == "empty"
  expect tab.texts(css(".turn h2")) == ["Monday afternoon dig 3 of 4"]
}

test "digging up gives the top card, and a refusal costs no time" {
  tab = open_yard()
  pick(tab, [:iris])
  tab.click("Dig up")
  pick(tab, [:iris])
  expect prompt(tab) == "Your mouth is full. It only holds two cards."
  tab.click("sock")
  pick(tab, [:iris])
  tab.click("Dig up")
  pick(tab, [:poppy])
  expect prompt(tab) == "There's nothing in that hole."
  expect pile(tab, :iris) == "sock on bone"
  pick(tab, [:iris])
  expect tab.texts(css(".mouth button")) == ["ball", "sock"]
  expect tab.texts(css(".turn h2")) == ["Monday dusk dig 4 of 4"]
}

test "the last dig warns of a find that's about to be tidied away" {
  tab = open_yard()
  tab.click("Pretend")
  pick(tab, [:iris, :iris, :iris])
  expect prompt(tab).ends_with("Finds still waiting will be lost.")
  pick(tab, [:iris])
  expect tab.count(css(".find")) == 0 and tab.texts(css(".face")) == ["bone", "sock"]
  expect prompt(tab) == "With your mouth full, you can't move anything tonight."
}
