// What's in view on a small screen. These need Chromium, which lays the page out.
import test_tabs { BrowserTab, css }
import ./driver {
  Pointer, is_within, open_screen, play_by_keys, press_with, prompt, score, window_of,
}
import ./rules/helpers { two_in_reach }

with test_tabs

fn open_fetch_link(pointer: Pointer, width: Int, height: Int) -> BrowserTab {
  tab = open_screen(pointer, width, height)
  tab.visit("/?yard=7&dog=pepper&fetch=1")
  tab
}

// The canvas always holds the whole picture, from the fence down to the bottom cards.
const yard_and_mouth = "#yard, .forecast, .turn :is(h2, [role=status], .face, .find, .tag)"

fn shows_whole_move(tab: BrowserTab, width: Int, height: Int) -> Bool {
  is_within(tab, "{yard_and_mouth}, .choices button, .top > *", window_of(width, height))
    and not tab.bounding_box(css(".stage")).overlaps(tab.bounding_box(css(".turn")))
    and not tab.overflows_horizontally(css("html, .top, .turn, .choices button"))
}

test "a small phone on its side shows the yard, the prompt, your mouth and the tools" {
  set_time_limit(120s)
  tab = open_fetch_link(each(Pointer.finger, Pointer.mouse), 568, 320)
  play_by_keys(tab, two_in_reach)
  expect score(tab) == 6 and prompt(tab).starts_with("Fetch!")
  expect tab.count(css(".choices button")) == 3
  for (width, height) in [(568, 320), (639, 360), (568, 290), (844, 390), (802, 293), (667, 331)] {
    tab.resize(width, height)
    expect shows_whole_move(tab, width, height)
  }
}

test "a small phone on its side shows a fetch, the night and the next dawn" {
  set_time_limit(120s)
  pointer = each(Pointer.finger, Pointer.mouse)
  tab = open_fetch_link(pointer, 568, 320)
  play_by_keys(tab, two_in_reach + "f")
  expect score(tab) == 31 and shows_whole_move(tab, 568, 320)
  press_with(tab, pointer, "Go to sleep")
  expect prompt(tab) == "Pepper raided Poppy and found nothing." and shows_whole_move(tab, 568, 320)
  press_with(tab, pointer, "Wake up")
  expect tab.count(css(".face.bone")) == 2 and tab.texts(css(".find")) == ["bone", "ball"]
  expect shows_whole_move(tab, 568, 320)
}
