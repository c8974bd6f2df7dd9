import test_tabs { css, wait }
import ./driver {
  careless_monday, drawn_pile, heading, held, open_game, pick, pile, plain_link, play_by_keys,
  prompt, sleep_through_raid,
}
import ./rules/yard { Spot }

with test_tabs

test "he steals the top two cards of the hole that he watched" {
  tab = open_game(plain_link, :moving_4_fps)
  careless_monday(tab)
  sleep_through_raid(tab)
  expect prompt(tab)
    == "Biscuit raided Clover and stole a ball and a sock. He saw 1 more down there!"
  expect tab.texts(css(".face")) == ["ball", "sock"]
  expect pile(tab, :clover) == "bone"
  tab.click("Wake up")
  expect tab.texts(css(".robbed")) == ["Mon −2"] and tab.texts(css(".today")) == ["Tue"]
  expect prompt(tab) == "Pick a hole to bury the sock."
}

test "a bluff in his sight draws him away from digs that he missed" {
  tab = open_game(plain_link, :moving_4_fps)
  pick(tab, [:tulip, :daisy, :iris, :poppy])
  sleep_through_raid(tab)
  expect prompt(tab) == "Biscuit raided Poppy and found nothing."
  expect tab.texts(css(".diary li")) == [
    "Buried a bone at Tulip",
    "Buried a sock at Daisy",
    "Buried a ball at Iris",
    "Pretended at Poppy seen",
  ]
  tab.click("Wake up")
  pick(tab, [:daisy, :tulip])
  expect tab.texts(css(".score")) == ["0 points"]
  pick(tab, [:daisy])
  expect tab.texts(css(".score")) == ["6 points"]
}

test "there are two midnight moves, and putting a card back isn't one" {
  tab = open_game(plain_link, :moving_4_fps)
  careless_monday(tab)
  pick(tab, [:clover])
  expect prompt(tab) == "Where should the ball go? Pick Clover again to put it back."
  expect held(tab) == ["ball"]
  pick(tab, [:clover])
  expect tab.count(css(".face.vacant")) == 2
  expect heading(tab) == "Midnight 2 moves left"
  pick(tab, [:clover, :poppy, :clover, :poppy, :clover])
  expect prompt(tab) == "You're too tired to move any more tonight."
  expect pile(tab, :poppy) == "sock on ball" and pile(tab, :clover) == "bone"
}

test "a card that's lifted at bedtime stays in its hole" {
  tab = open_game(plain_link, :moving_4_fps)
  pick(tab, [:tulip, :daisy, :iris, :poppy, :tulip])
  sleep_through_raid(tab)
  tab.click("Wake up")
  pick(tab, [:iris, :iris, :iris, :iris, :clover])
  expect prompt(tab) == "There's nothing in that hole."
  expect pile(tab, :tulip) == "bone"
}

test "a raid's result is held back until it has been shown" {
  tab = open_game(plain_link, :moving_4_fps)
  careless_monday(tab)
  tab.double_click("Go to sleep")
  wait(1s)
  pick(tab, [:clover, :poppy])
  expect prompt(tab) == "Something is squeezing through the fence."
  expect pile(tab, :clover) == "ball on sock on bone"
  expect drawn_pile(tab, :clover) == ["bone", "sock", "ball"]
  wait(3s)
  expect pile(tab, :clover) == "bone" and drawn_pile(tab, :clover) == ["bone"]
}

test "with reduced motion, a raid is over at once" {
  tab = open_game(plain_link, :reduced_1_fps)
  careless_monday(tab)
  tab.click("Go to sleep")
  expect tab.is_visible("Robbed!")
}

test "a full hole refuses a lifted card, which stays in your mouth and can go elsewhere" {
  set_time_limit(120s)
  tab = open_game("/?yard=7&dog=pepper", :reduced_1_fps)
  play_by_keys(tab, "q4 q4 q2 p1 24 s . ".repeat(2) + "q4 q2 q2 p1")
  pick(tab, [:daisy, :tulip])
  expect prompt(tab) == "That hole is full. Try another."
  expect held(tab) == ["bone"] and heading(tab) == "Midnight 2 moves left"
  pick(tab, [:iris])
  expect heading(tab) == "Midnight 1 move left"
  pick(tab, [:daisy, :iris])
  expect prompt(tab) == "That's all for tonight. Did you fool him?"
  expect pile(tab, :iris) == "bone on bone"
}

test "after a raid, picking a hole changes nothing, and the days at the top tell of each night" {
  set_time_limit(120s)
  tab = open_game(plain_link, :reduced_1_fps)
  play_by_keys(tab, "q4 q2 q5 p1 s . q3 q2 q2 p5 s")
  expect prompt(tab) == "Biscuit raided Clover and stole a sock."
  before = tab.screen()
  for spot in [Spot.clover, :daisy, :tulip] {
    pick(tab, [spot])
    expect tab.screen() == before
  }

  tab.click("Wake up")
  expect tab.texts(css(".top li"))[..3] == ["Mon ✓", "Tue −1", "Wed"]
  expect tab.texts(css(".today")) == ["Wed"]
}
