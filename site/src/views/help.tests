import test_tabs { css }
import ../driver { fetch_link, open_game, pick, plain_link, prompt, sleep_through_raid }
import ../words { Motive }

with test_tabs

test "the help gives the points for each size of set" {
  tab = open_game(plain_link, :moving_4_fps)
  tab.click("How to play")
  expect tab.texts(css(".prices li"))
    == ["3 cards 6", "4 cards 10", "5 cards 15", "6 cards 21", "7 cards 28"]
}

test "the help warns that he can raid a hole that he never saw dug" {
  tab = open_game(plain_link, :moving_4_fps)
  pick(tab, [:poppy, :daisy, :daisy, :iris])
  expect tab.count(css(".diary li")) == 4 and tab.count(css(".diary .seen")) == 0
  sleep_through_raid(tab)
  expect prompt(tab) == "Biscuit raided Poppy and stole a bone."
  tab.click("How to play")
  expect tab.has_text(css(".help"), "even if he never saw it dug")
}

test "the help explains fetch in any week, and the primer only in a fetch week" {
  tab = open_game(fetch_link, :reduced_1_fps)
  expect tab.has_text(css(".primer"), "to fetch it, for 25 points")
  tab.visit("/?yard=7")
  expect not tab.has_text(css(".primer"), "fetch")
  tab.click("How to play")
  expect tab.has_text(css(".help"), "just after the fourth dig of its day. That earns 25 points")
  expect tab.has_text(css(".help"), "its ranks start at 0, 40, 80, 130, 180 points")
}

test "the help tells of Get it and its key" {
  tab = open_game(fetch_link, :reduced_1_fps)
  tab.click("How to play")
  expect tab.has_text(css(".help"), "Get it, in the list of tagged cards, digs that card up by day")
  expect tab.has_text(css(".help"), "The key F presses the button of the card that's due today.")
  tab.click(css(".help summary"))
  expect tab.is_visible("Get the card that's due today")
}

table rule_behind(motive: Motive) -> Str {
  :fullest  => "the hole that he thinks is fullest"
  :tie      => "in a tie, the one that he noticed last"
  :no_hunch => "With no hunch at all, he tries the one that he has ignored for longest"
}

test "every reason that the week's end can give for a raid is in the help" {
  tab = open_game(plain_link, :moving_4_fps)
  tab.click("How to play")
  for motive in Motive.all { expect tab.has_text(css(".help"), rule_behind(motive)) }
}
