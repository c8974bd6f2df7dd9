import test_tabs { BrowserTab, css }
import ../driver {
  Pointer, careless_monday, days_of_bluffing, fetch_link, fetch_week, heading, is_within, miss_save,
  open_game, pile, plain_link, play_by_keys, play_tidy_week, press_with, saved_week, store_week,
  window_of,
}
import ../rules/helpers { idle_day }

with test_tabs

test "a new week warns first, can be called off, and can begin during a raid" {
  tab = open_game(plain_link, :moving_4_fps)
  careless_monday(tab)
  tab.click("New week")
  expect tab.is_visible("This ends the week that you're playing.")
  tab.click("Cancel")
  expect pile(tab, :clover) == "ball on sock on bone"
  tab.click("Go to sleep")
  tab.click("New week")
  tab.click("Pepper")
  expect tab.is_visible("Pepper, next door") and pile(tab, :clover) == "empty"
  expect heading(tab) == "Monday dawn dig 1 of 4"
}

test "a finished yard can be shared or retried, and its score is remembered" {
  set_time_limit(120s)
  tab = open_game(plain_link, :moving_1_fps)
  play_tidy_week(tab)
  tab.click("Share it")
  expect (tab.copied() else "").ends_with("/?yard=7&dog=biscuit")
  tab.click("Play again")
  expect tab.texts(css(".badge")) == ["Your best: 112"]
  tab.click("Cancel")
  tab.click("Retry this yard")
  expect tab.texts(css(".mouth button")) == ["bone", "sock"]
  expect tab.texts(css(".score")) == ["0 points"]
}

test "the switch starts as the open week has it, and chooses the new week's kind" {
  tab = open_game(plain_link, :moving_4_fps)
  for is_fetch in [false, true] {
    tab.click("New week")
    tab.click("Play fetch")
    tab.click("Cancel")
    tab.click("New week")
    expect tab.is_checked("Play fetch") == is_fetch
    tab.click("Play fetch")
    tab.click("Baron")
    expect saved_week(tab).is_fetch != is_fetch
  }
}

test "a fetch week is shared and retried as one" {
  tab = open_game("/", :moving_1_fps, saved: fetch_week(idle_day.repeat(7)))
  tab.click("Share it")
  expect (tab.copied() else "").ends_with("/?yard=7&dog=pepper&fetch=1")
  tab.click("Retry this yard")
  expect saved_week(tab) == fetch_week("")
}

// The heading, the warning and the switch are on the screen, and not past the dialog's edge.
fn is_warning_in_view(tab: BrowserTab, width: Int, height: Int) -> Bool {
  tab.texts(css("dialog h2, dialog .danger, dialog label"))
      == ["Who lives next door?", "This ends the week that you're playing.", "Play fetch"]
    and is_within(tab, "dialog", window_of(width, height))
    and is_within(tab, "dialog :is(h2, .danger, label, input)", tab.bounding_box(css("dialog")))
}

test "on a small phone New week shows its warning, Enter calls it off, and Baron can be reached" {
  set_time_limit(120s)
  tab = open_game(plain_link, :reduced_1_fps, pointer: :finger, size: (320, 568))
  tab.tap(css(".hole.poppy"))
  tab.tap("New week")
  expect is_warning_in_view(tab, 320, 568)
  tab.press("enter")
  expect not tab.is_visible("Who lives next door?")
  expect saved_week(tab).seed == 7 and pile(tab, :poppy) == "bone"
  expect heading(tab) == "Monday morning dig 2 of 4"
  tab.tap("New week")
  tab.scroll_by(css("dialog"), 0.0, 600.0)
  expect is_within(tab, "[aria-label=Baron]", tab.bounding_box(css("dialog")))
  tab.tap("Baron")
  expect tab.is_visible("Baron, next door") and saved_week(tab).moves == []
}

test "on a short screen New week shows its warning" {
  set_time_limit(120s)
  (pointer, width, height) = each(
    (Pointer.finger, 568, 320),
    (Pointer.finger, 640, 360),
    (Pointer.finger, 802, 293),
    (Pointer.mouse, 640, 325),
  )
  tab = open_game(plain_link, :reduced_1_fps, pointer: pointer, size: (width, height))
  press_with(tab, pointer, css(".hole.poppy"))
  press_with(tab, pointer, "New week")
  expect is_warning_in_view(tab, width, height)
}

test "at 844 by 390, New week shows its switch and every button at once" {
  link = each(fetch_link, "/?yard=7&dog=pepper")
  tab = open_game(link, :reduced_1_fps, size: (844, 390))
  play_by_keys(tab, "q1")
  tab.click("New week")
  expect is_warning_in_view(tab, 844, 390)
  expect is_within(tab, "dialog input, dialog button", window_of(844, 390))
}

test "the dogs are in a row on a short screen that's at least 640 wide, and otherwise in a column" {
  tab = open_game(plain_link, :reduced_1_fps)
  tab.click("New week")
  for (width, height, rows, columns) in [(640, 360, 1, 3), (639, 360, 3, 1), (640, 481, 3, 1)] {
    tab.resize(width, height)
    dogs = tab.bounding_boxes(css(".dogs button"))
    expect dogs.count(dog => dog.x == dogs[0].x) == rows
    expect dogs.count(dog => dog.y == dogs[0].y) == columns
  }
}

test "a best score doesn't push the warning out of sight" {
  set_time_limit(120s)
  var week = days_of_bluffing(7)
  _ = week.moves.pop()
  tab = open_game("/", :reduced_1_fps, saved: week, pointer: :finger, size: (750, 340))
  for target in ["See what he was thinking", "Retry this yard", css(".hole.poppy"), "New week"] {
    tab.tap(target)
  }

  expect tab.texts(css(".badge")) == ["Your best: 0"] and is_warning_in_view(tab, 750, 340)
}

// The sizes are the least that's promised, and those on each side of a change in the layout.
test "on any screen, New week opens with its warning in view while there's a week to lose" {
  set_time_limit(240s)
  (pointer, saved) = (each(Pointer.finger, Pointer.mouse), days_of_bluffing(1))
  tab = open_game("/", :reduced_1_fps, saved: saved, pointer: pointer, size: (320, 290))
  tab.store(:local, "best", `{"by_neighbor":[["biscuit",112],["pepper",112],["baron",112]]}`)

  // The week is either open, or set aside for a link's.
  tab.visit(each("/", "/?yard=8"))
  for width in [320, 567, 568, 639, 640, 833] {
    for height in [290, 480, 481] {
      tab.resize(width, height)
      press_with(tab, pointer, "New week")
      expect tab.count(css(".badge")) == 3 and is_warning_in_view(tab, width, height)
      tab.press("escape")
    }
  }
}

test "if another tab gives you a week to lose while you're down at the dogs, the warning shows" {
  set_time_limit(120s)
  tab = open_game("/", :reduced_1_fps, pointer: :finger, size: (320, 290))
  tab.tap("New week")
  tab.scroll_by(css("dialog"), 0.0, 600.0)
  expect tab.count(css("dialog .danger")) == 0
  if each(false, true) {
    store_week(tab, days_of_bluffing(1))
  } else {
    miss_save(tab, days_of_bluffing(1))
    tab.tap("Baron")
  }

  expect is_warning_in_view(tab, 320, 290) and saved_week(tab) == days_of_bluffing(1)
}
