import json
import test_tabs { BrowserTab, css, open_blank_tab, open_tab, wait }
import ./driver {
  careless_monday, days_of_bluffing, fetch_link, fetch_week, heading, miss_save, open_game, pick,
  pile, plain_link, play_by_keys, prompt, saved_week, score, sleep_through_raid, store_week,
  tag_list,
}
import ./rules/helpers { idle_day }

with test_tabs

test "undo takes back a lift, a move and a dig, but never a raid" {
  tab = open_game(plain_link, :moving_4_fps)
  expect tab.is_disabled("Undo")
  careless_monday(tab)
  pick(tab, [:clover, :poppy, :clover])
  tab.click("Undo")
  expect pile(tab, :poppy) == "ball"
  for _ in 0..3 { tab.click("Undo") }
  expect pile(tab, :clover) == "sock on bone" and prompt(tab) == "Pick a hole to bury the ball."
  pick(tab, [:iris, :iris])
  sleep_through_raid(tab)
  tab.click("Wake up")
  expect tab.is_disabled("Undo")
}

// The first line is left out. It's the address, which drops its link at the first move.
fn shown(tab: BrowserTab) -> Text { tab.screen().lines()[1..].join("\n") }

test "each undo takes back just one move, and that lasts through a reload" {
  set_time_limit(120s)
  tab = open_game(plain_link, :moving_4_fps)
  var screens = List<Text>()

  // These are two burials, a digging up, a burial and two midnight moves.
  for keys in ["3", "w 3", "d 3", "5", "3 1", "5 1"] {
    screens.push(shown(tab))
    play_by_keys(tab, keys)
    expect not screens.has(shown(tab))
  }

  while screens.pop() is some(earlier) {
    tab.click("Undo")
    expect shown(tab) == earlier
    tab.reload()
    expect shown(tab) == earlier
  }
}

test "one tab can't undo its way out of a raid that another is showing" {
  first = open_game(plain_link, :moving_4_fps)
  careless_monday(first)
  second = open_tab("/")
  pick(second, [:clover])
  expect second.is_enabled("Undo")
  first.click("Go to sleep")
  second.press("u")
  expect second.is_visible("Robbed!") and pile(second, :clover) == "bone"
  second.click("Wake up")
  pick(second, [:poppy])
  wait(5s)
  first.click("Undo")
  for tab in [first, second] {
    expect pile(tab, :clover) == "bone" and pile(tab, :poppy) == "empty"
    expect tab.is_disabled("Undo")
  }
}

test "a tab that was frozen through a raid can't erase it, by an undo or by a move" {
  tab = open_game(plain_link, :moving_4_fps)
  careless_monday(tab)
  var raided = saved_week(tab)
  raided.moves.push(:sleep)
  miss_save(tab, raided)
  play_by_keys(tab, each("u", "3 1"))
  expect tab.stored(:local, "week") == json.encode(raided)
  expect tab.is_visible("Robbed!") and pile(tab, :clover) == "bone"
}

test "a tab that was frozen at a week's end can't erase the week that another has begun" {
  tab = open_game("/", :moving_1_fps, saved: days_of_bluffing(7))
  under_way = days_of_bluffing(3, neighbor: :baron)
  miss_save(tab, under_way)
  tab.click("Retry this yard")
  expect tab.stored(:local, "week") == json.encode(under_way)
  expect heading(tab) == "Thursday dawn dig 1 of 4"
}

test "a frozen tab's new week waits until it has warned of the one that it would end" {
  tab = open_game("/", :moving_1_fps, saved: days_of_bluffing(7))
  under_way = days_of_bluffing(3, neighbor: :baron)
  miss_save(tab, under_way)
  tab.click("Play again")
  tab.click("Pepper")
  expect tab.stored(:local, "week") == json.encode(under_way)
  expect tab.is_visible("This ends the week that you're playing.")
  tab.click("Pepper")
  expect tab.is_visible("Pepper, next door")
}

test "a reload in the middle of a raid doesn't save your cards" {
  tab = open_game(plain_link, :moving_4_fps)
  careless_monday(tab)
  tab.click("Go to sleep")
  tab.reload()
  expect tab.address() == "/"
  expect tab.is_visible("Robbed!") and pile(tab, :clover) == "bone"
}

test "only looking at a link leaves the saved week alone" {
  tab = open_game(plain_link, :moving_4_fps)
  pick(tab, [:iris])
  tab.visit("/?yard=8&dog=baron")
  expect tab.is_visible("Baron, next door") and pile(tab, :iris) == "empty"
  tab.visit("/")
  expect pile(tab, :iris) == "bone"
}

test "two tabs share a week, and a card that one chose can be buried by the other" {
  first = open_game(plain_link, :moving_4_fps)
  pick(first, [:iris])
  first.click("ball")
  second = open_tab("/")
  second.click("ball")
  pick(second, [:iris])
  expect prompt(first) == "Pick a hole to bury the sock."
  pick(first, [:iris])
  expect pile(second, :iris) == "sock on ball on bone"
}

test "the game goes on with a damaged save, a bad link and no room to save" {
  tab = open_blank_tab()
  tab.store(:local, "week", "[chewed")
  tab.set_storage_full(true)
  tab.visit("/?yard=woof&dog=cat")
  pick(tab, [:iris])
  expect heading(tab) == "Monday morning dig 2 of 4"
}

test "when storage fills up, the game doesn't slip back to its last save" {
  tab = open_game(plain_link, :moving_4_fps)
  pick(tab, [:iris])
  tab.set_storage_full(true)
  play_by_keys(tab, "5 5 u 1")
  expect pile(tab, :iris) == "sock on bone" and pile(tab, :poppy) == "ball"
  expect not tab.is_visible("Go back to it")
}

test "a move in a link's yard replaces the saved week" {
  tab = open_game(plain_link, :moving_4_fps)
  pick(tab, [:iris, :iris])
  tab.visit("/?yard=7&dog=baron")
  pick(tab, [:poppy])
  tab.reload()
  expect tab.is_visible("Baron, next door")
  expect pile(tab, :poppy) == "bone" and pile(tab, :iris) == "empty"
}

test "a link says that digging there ends your week, and offers the way back" {
  tab = open_game("/?yard=8", :moving_1_fps, saved: days_of_bluffing(3))
  expect tab.is_visible("Your first dig here ends the week that you were playing.")
  tab.click("Go back to it")
  expect heading(tab) == "Thursday dawn dig 1 of 4"
  expect tab.address() == "/"
}

test "wherever a press would end a week that's under way, the page says so first, and only then" {
  set_time_limit(120s)
  (days, starts_over) = (each(0, 3, 7), each(false, true))
  saved = days_of_bluffing(days)
  tab = open_game("/", :moving_1_fps, saved: saved)
  for address in ["/", "/?yard=7", "/?yard=8", "/?yard=7&dog=baron", "/?yard=7&fetch=1"] {
    store_week(tab, saved)
    tab.visit(address)
    if starts_over { tab.click("New week") }
    was_warned = tab.has_text(css(if starts_over { "dialog" } else { "main" }), "ends the week")
    if starts_over { tab.click("Pepper") } else { tab.press("1") }
    kept = saved_week(tab)
    expect was_warned == (days == 3 and kept.moves.size < saved.moves.size)
    expect not tab.has_text(css("main"), "ends the week")
  }
}

test "undo takes back a fetch, and a reload and another tab keep it" {
  set_time_limit(120s)
  tab = open_game(fetch_link, :reduced_1_fps)
  play_by_keys(tab, idle_day.repeat(2) + "p5 p5 p5")
  expect score(tab) == 0
  play_by_keys(tab, "p5")
  expect score(tab) == 25
  tab.click("Undo")
  expect score(tab) == 0
  other = open_tab("/")
  play_by_keys(other, "p5")
  expect score(other) == 25 and score(tab) == 25
  tab.reload()
  expect score(tab) == 25
}

test "a save from before fetch opens as a plain week, which a link to fetch sets aside" {
  tab = open_blank_tab()
  tab.store(:local, "week", `{"seed":7,"neighbor":"pepper","moves":[{"dig":["iris",{"bury":0}]}]}`)
  tab.visit("/")
  expect heading(tab) == "Monday morning dig 2 of 4" and pile(tab, :iris) == "bone"
  tab.visit("/?yard=7&dog=pepper&fetch=1")
  expect heading(tab) == "Monday dawn dig 1 of 4"
  expect tab.is_visible("Your first dig here ends the week that you were playing.")
  tab.click("Go back to it")
  pick(tab, [:iris])
  expect pile(tab, :iris) == "sock on bone" and not saved_week(tab).is_fetch
}

test "a link opens a saved fetch week only if it's of that kind too" {
  tab = open_game(fetch_link, :moving_1_fps, saved: fetch_week(idle_day))
  expect heading(tab) == "Tuesday dawn dig 1 of 4"
  expect not tab.is_visible("Go back to it")
  tab.visit("/?yard=7&dog=pepper")
  expect heading(tab) == "Monday dawn dig 1 of 4"
  expect tab.is_visible("Go back to it")
}

test "a week and best scores open as they were saved, with every kind of move" {
  tab = open_blank_tab()
  moves = `{"dig":["poppy",{"bury":0}]},{"dig":["daisy",{"bury":1}]},{"dig":["daisy","unearth"]},`
    + `{"dig":["tulip",{"bury":0}]},{"carry":["poppy","iris"]},"sleep","wake",`
    + `{"dig":["clover","pretend"]}`
  tab.store(:local, "week", `{"seed":7,"neighbor":"baron","is_fetch":true,"moves":[` + moves + "]}")
  tab.store(:local, "best", `{"by_neighbor":[["pepper",40]],"with_fetch":[["baron",229]]}`)
  tab.visit("/")
  expect heading(tab) == "Tuesday morning dig 2 of 4" and tab.is_visible("Baron, next door")
  expect tag_list(tab)[0] == "Wednesday bone: in Iris, on top"
  tab.click("New week")
  expect tab.texts(css("[aria-label=Baron] .badge")) == ["Your best: 229"]
  tab.click("Play fetch")
  expect tab.texts(css("[aria-label=Pepper] .badge")) == ["Your best: 40"]
}
