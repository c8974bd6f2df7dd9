import test_tabs { css, open_blank_tab }
import ./driver { days_of_bluffing, store_week }

with test_tabs

test "a worse week doesn't replace a best score" {
  var idle = days_of_bluffing(7, neighbor: :baron)
  _ = idle.moves.pop()
  tab = open_blank_tab()
  store_week(tab, idle)
  tab.store(:local, "best", `{"by_neighbor":[["baron",40]]}`)
  tab.visit("/")
  tab.click("See what he was thinking")
  expect tab.texts(css(".medal")) == ["0"]
  tab.click("Play again")
  expect tab.texts(css(".badge")) == ["Your best: 40"]

  // That score was saved before there was fetch, so it's a plain week's.
  tab.click("Play fetch")
  expect tab.texts(css(".badge")) == []
}
