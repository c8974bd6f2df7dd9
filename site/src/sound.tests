import test_tabs
import ./driver { open_game, plain_link }

with test_tabs

test "muting lasts through a reload" {
  tab = open_game(plain_link, :moving_4_fps)
  tab.click("Mute")
  tab.reload()
  tab.click("Unmute")
  expect tab.is_visible("Mute")
}
