import test_tabs { css }
import ../driver {
  careless_monday, open_yard, pile, play_tidy_week, fetch_week, open_with_save, saved_week,
}
import ../rules/helpers { idle_day }

with test_tabs

test "a new week warns first, can be called off, and can begin during a raid" {
  tab = open_yard()
  careless_monday(tab)
  tab.click("New week")
  expect tab.is_visible("This ends the week that you're playing.")
  tab.click("Cancel")
  expect pile(tab, :clover) == "ball on sock on bone"
  tab.click("Go to sleep")
  tab.click("New week")
  tab.click("Pepper")
  expect tab.is_visible("Pepper, next door") and pile(tab, :clover) == "empty"
  expect tab.texts(css(".turn h2")) == ["Monday dawn dig 1 of 4"]
}

test "a finished yard can be shared or retried, and its score is remembered" {
  set_time_limit(120s)
  tab = open_yard()
  play_tidy_week(tab)
  tab.click("Share it")
  expect (tab.copied() else "").ends_with("/?yard=7&dog=biscuit")
  tab.click("Play again")
  expect tab.texts(css(".badge")) == ["Your best: 112"]
  tab.click("Cancel")
  tab.click("Retry this yard")
  expect tab.texts(css(".mouth button")) == ["bone", "sock"]
  expect tab.texts(css(".score")) == ["0 points"]
}

test "the switch starts as the open week has it, and chooses the new week's kind" {
  tab = open_yard()
  for is_fetch in [false, true] {
    tab.click("New week")
    tab.click("Play fetch")
    tab.click("Cancel")
    tab.click("New week")
    expect tab.is_checked("Play fetch") == is_fetch
    tab.click("Play fetch")
    tab.click("Baron")
    expect saved_week(tab).is_fetch != is_fetch
  }
}

test "a fetch week is shared and retried as one" {
  tab = open_with_save(fetch_week(idle_day.repeat(7)))
  tab.click("Share it")
  expect (tab.copied() else "").ends_with("/?yard=7&dog=pepper&fetch=1")
  tab.click("Retry this yard")
  expect saved_week(tab) == fetch_week("")
}
