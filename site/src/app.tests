import test_tabs { css }
import ./driver { open_yard }

with test_tabs

test "the help gives the points for each size of set" {
  tab = open_yard()
  tab.click("How to play")
  expect tab.texts(css(".prices li"))
    == ["3 cards 6", "4 cards 10", "5 cards 15", "6 cards 21", "7 cards 28"]
}

test "on a phone, the yard and its controls fit on one screen" {
  tab = open_yard()
  tab.resize(360, 700)
  expect not tab.overflows_horizontally(css("html"))
  button = tab.bounding_box("Pretend")
  expect button.y + button.height <= 700.0
}

test "clicking at random breaks nothing" {
  set_time_limit(120s)
  open_yard().run_random_steps(80)
}

test "muting lasts through a reload" {
  tab = open_yard()
  tab.click("Mute")
  tab.reload()
  tab.click("Unmute")
  expect tab.is_visible("Mute")
}
