import test_tabs { css, open_blank_tab, open_tab }
import ./driver { careless_monday, open_yard, pick, pile, prompt, sleep_through_raid }

with test_tabs

test "undo takes back a lift, a move and a dig, but never a raid" {
  tab = open_yard()
  expect tab.is_disabled("Undo")
  careless_monday(tab)
  pick(tab, [:clover, :poppy, :clover])
  tab.click("Undo")
  expect pile(tab, :poppy) == "ball"
  for _ in 0..3 { tab.click("Undo") }
  expect pile(tab, :clover) == "sock on bone" and prompt(tab) == "Pick a hole to bury the ball."
  pick(tab, [:iris, :iris])
  sleep_through_raid(tab)
  tab.click("Wake up")
  expect tab.is_disabled("Undo")
}

test "a reload in the middle of a raid doesn't save your cards" {
  tab = open_yard()
  careless_monday(tab)
  tab.click("Go to sleep")
  tab.reload()
  expect tab.address() == "/"
  expect tab.is_visible("Robbed!") and pile(tab, :clover) == "bone"
}

test "only looking at a link leaves the saved week alone" {
  tab = open_yard()
  pick(tab, [:iris])
  tab.visit("/?yard=8&dog=baron")
  expect tab.is_visible("Baron, next door") and pile(tab, :iris) == "empty"
  tab.visit("/")
  expect pile(tab, :iris) == "bone"
}

test "two tabs share a week, and a card that one chose can be buried by the other" {
  first = open_yard()
  pick(first, [:iris])
  first.click("ball")
  second = open_tab("/")
  second.click("ball")
  pick(second, [:iris])
  expect prompt(first) == "Pick a hole to bury the sock."
  pick(first, [:iris])
  expect pile(second, :iris) == "sock on ball on bone"
}

test "the game goes on with a damaged save, a bad link and no room to save" {
  tab = open_blank_tab()
  tab.store(:local, "week", "[chewed")
  tab.set_storage_full(true)
  tab.visit("/?yard=woof&dog=cat")
  pick(tab, [:iris])
  expect tab.texts(css(".turn h2")) == ["Monday morning dig 2 of 4"]
}

test "a worse week doesn't replace a best score" {
  day = List.filled(4, Move.dig(:iris, :pretend)) + [Move.sleep, Move.wake]
  var idle = Playthrough { seed: 7, neighbor: :baron }
  for _ in 0..7 { idle.moves.extend(day) }
  _ = idle.moves.pop()
  tab = open_blank_tab()
  tab.store(:local, "week", json.encode(idle))
  tab.store(:local, "best", `{"by_neighbor":[["baron",40]]}`)
  tab.visit("/")
  tab.click("See what he was thinking")
  expect tab.texts(css(".medal")) == ["0"]
  tab.click("Play again")
  expect tab.texts(css(".badge")) == ["Your best: 40"]
}
