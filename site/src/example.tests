// README.md's "A first day and night". If either changes, change the other.
import test_tabs { css, wait }
import ./driver { drawn_lawn, heading, held, open_game, pick, pile, prompt }

with test_tabs

test "the first day and night go as README.md shows" {
  set_time_limit(120s)
  tab = open_game("/?yard=7", :moving_4_fps)
  expect heading(tab) == "Monday dawn dig 1 of 4" and tab.is_visible("Biscuit, next door")
  expect held(tab) == ["bone", "sock"] and tab.texts(css(".find")) == ["ball"]
  expect prompt(tab) == "Pick a hole to bury the bone." and drawn_lawn(tab) == "#oo#o"

  pick(tab, [:tulip])
  wait(2s)
  expect prompt(tab) == "Pick a hole to bury the sock." and drawn_lawn(tab) == "o#o#o"

  pick(tab, [:daisy])
  wait(2s)
  expect prompt(tab) == "Pick a hole to bury the ball." and drawn_lawn(tab) == "o#oo#"

  pick(tab, [:clover])
  expect prompt(tab) == "Pick a hole to pretend at. Let him see you!" and held(tab) == []

  pick(tab, [:poppy])
  expect prompt(tab) == "He can't see you now. Pick a hole to move its top card, or go to sleep."
  expect tab.texts(css(".diary li:has(.seen)"))
    == ["Buried a ball at Clover seen", "Pretended at Poppy seen"]

  pick(tab, [:clover])
  expect prompt(tab) == "Where should the ball go? Pick Clover again to put it back."

  pick(tab, [:iris])
  expect heading(tab) == "Midnight 1 move left" and pile(tab, :iris) == "ball"

  tab.click("Go to sleep")
  expect prompt(tab) == "Something is squeezing through the fence."
  wait(4s)
  expect heading(tab) == "Fooled him!" and prompt(tab) == "Biscuit raided Poppy and found nothing."

  tab.click("Wake up")
  expect heading(tab) == "Tuesday dawn dig 1 of 4"
  expect prompt(tab) == "Pick a hole to bury the sock."
}
