// Which week a link gives. What a link does to the saved week is in saves.tests.
import test_tabs { open_tab }
import ./driver { open_game, pick, saved_week, tag_list }

with test_tabs

test "only fetch=1 in a link to a yard makes a fetch week" {
  address = each("/?yard=7&fetch=1", "/?yard=7", "/?yard=7&fetch=0", "/?yard=7&fetch=true", "/")
  tab = open_tab(address)
  pick(tab, [:iris])
  expect saved_week(tab).is_fetch == address.ends_with("fetch=1")
}

test "a link's dog is in lower case, and counts only beside a yard, which may be below zero" {
  (link, dog, tags) = each(
    ("/?yard=7&dog=Baron", "Biscuit", ""),
    ("/?dog=baron&fetch=1", "Biscuit", ""),
    ("/?yard=-1&dog=baron&fetch=1", "Baron", "Sunday ball: in your mouth"),
  )
  tab = open_game(link, :moving_1_fps)
  expect tab.is_visible("{dog}, next door") and tag_list(tab).join("\n") == tags
}
