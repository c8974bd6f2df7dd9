// Steps that the page tests share.
import json
import random
import test_tabs { BoundingBox, BrowserTab, TestColor, css, open_blank_tab, wait }
import ./rules/game { Move }
import ./rules/helpers { allowed_moves, moves_from }
import ./rules/neighbor { Neighbor }
import ./rules/playthrough { Playthrough }
import ./rules/yard { Spot }

// ---- Weeks to play ----

// Yard 7 has props at 25, 55 and 75. On Monday and Tuesday the neighbor can't see Poppy or Tulip at
// dawn, Daisy or Tulip in the morning, Daisy or Iris in the afternoon, and Clover or Iris at dusk.
// Monday brings a bone, a sock and a ball, and Tuesday a sock, a bone and a sock.
pub const plain_link = "/?yard=7"
pub const fetch_link = "/?yard=7&dog=pepper&fetch=1"

// Yard 7 after some days of nothing but pretending at Iris.
pub fn days_of_bluffing(days: Int, neighbor: Neighbor = :biscuit) -> Playthrough {
  day = List.filled(4, Move.dig(:iris, :pretend)) + [Move.sleep, Move.wake]
  var playthrough = Playthrough { seed: 7, neighbor }
  for _ in 0..days { playthrough.moves.extend(day) }
  playthrough
}

// Yard 7 as a fetch week. rules/helpers.tests gives its tags, and says how scripts are written.
pub fn fetch_week(script: Str, neighbor: Neighbor = :pepper) -> Playthrough {
  Playthrough { seed: 7, neighbor, is_fetch: true, moves: moves_from(script) }
}

// It stops early if the week ends.
pub fn random_play(seed: Int, moves: Int, is_fetch: Bool) -> Playthrough {
  var playthrough = Playthrough { seed, neighbor: Neighbor.all[seed % 3], is_fetch }
  var rng = random.new(seed), game = playthrough.replay()
  while playthrough.moves.size < moves and rng.choice(allowed_moves(game)) is some(move) {
    expect game.play(move)
    playthrough.moves.push(move)
  }

  playthrough
}

// ---- Opening a tab ----

// Every frame has to be drawn, so fewer make a quicker test. With motion reduced, a raid is over at
// once.
pub table Pace  | frames_per_second: Int | is_motion_reduced: Bool {
  moving_4_fps  | 4                      | false
  moving_1_fps  | 1                      | false
  reduced_1_fps | 1                      | true
}

pub type Pointer = finger | mouse

// `saved` is the week that the browser already holds. With no `size`, the window is 1280 by 800.
pub fn open_game(
  address: Str,
  pace: Pace,
  saved: Playthrough? = none,
  pointer: Pointer = :mouse,
  size: (Int, Int)? = none,
) -> BrowserTab {
  tab = open_blank_tab()
  if saved is some(week) { store_week(tab, week) }
  if pointer == :finger { tab.add_touch_screen() }
  if size is some((width, height)) { tab.resize(width, height) }
  tab.set_frame_rate(pace.frames_per_second)
  tab.set_reduced_motion(pace.is_motion_reduced)
  tab.visit(address)

  // The canvas is blank until a frame has passed.
  wait(2s / pace.frames_per_second)
  tab
}

// ---- The saved week ----

pub fn saved_week(tab: BrowserTab) -> Playthrough {
  json.decode<Playthrough>(tab.stored(:local, "week") else panic("it was saved"))
}

// An open page hears of this as another tab's save.
pub fn store_week(tab: BrowserTab, week: Playthrough) {
  tab.store(:local, "week", json.encode(week))
}

// Another tab saves this while this one is frozen, and so can't hear of it.
pub fn miss_save(tab: BrowserTab, saved: Playthrough) {
  tab.hide()
  tab.store(:local, "week", json.encode(saved), is_heard: false)
  tab.show()
}

// ---- Playing ----

// Presses each key of a script, where "." is the S that wakes you. See `moves_from`.
pub fn play_by_keys(tab: BrowserTab, script: Str) {
  for key in script.replace(" ", "").replace(".", "s").chars { tab.press("{key}") }
}

pub fn pick(tab: BrowserTab, spots: [Spot]) {
  for spot in spots { tab.click(css(".hole.{spot.name}")) }
}

pub fn press_with(tab: BrowserTab, pointer: Pointer, target: Str) {
  if pointer == :finger { tab.tap(target) } else { tab.click(target) }
}

// Ends Monday with a bone, a sock and a ball in Clover, where he saw all three go.
pub fn careless_monday(tab: BrowserTab) { pick(tab, [:clover, :clover, :clover, :iris]) }

pub fn sleep_through_raid(tab: BrowserTab) {
  tab.click("Go to sleep")
  wait(5s)
}

// Plays the week with socks in Daisy, bones in Tulip, balls in Iris and a daily bluff at Poppy.
// Biscuit falls for four of those, and takes six socks from Wednesday to Friday.
pub fn play_tidy_week(tab: BrowserTab) {
  days: List<[Spot; 3]> = [
    [:tulip, :daisy, :iris],
    [:daisy, :tulip, :daisy],
    [:daisy, :tulip, :tulip],
    [:tulip, :tulip, :iris],
    [:iris, :daisy, :daisy],
    [:tulip, :iris, :iris],
    [:iris, :daisy, :iris],
  ]
  for day, burials in days {
    pick(tab, burials)
    pick(tab, [:poppy])
    sleep_through_raid(tab)
    tab.click(if day < 6 { "Wake up" } else { "See what he was thinking" })
  }
}

// ---- What the page says ----

pub fn heading(tab: BrowserTab) -> Text {
  [text] = tab.texts(css(".turn h2")) else panic("the panel has one heading")
  text
}

pub fn prompt(tab: BrowserTab) -> Text { tab.texts(css(".turn [role=status]")).join("") }

pub fn score(tab: BrowserTab) -> Int? { tab.texts(css(".score strong")).join("").to_int() }

// The cards in your mouth, or after a raid, in his.
pub fn held(tab: BrowserTab) -> List<Text> { tab.texts(css(".face:not(.vacant)")) }

// What the page says is in a hole, from the top down.
pub fn pile(tab: BrowserTab, spot: Spot) -> Text {
  tab.name_of(css(".hole.{spot.name}")).cut_text(": ").1 else panic("a hole's name has a colon")
}

// Each line's words, without its button's.
pub fn tag_list(tab: BrowserTab) -> List<Text> {
  tab.texts(css(".tags li")).map(line => line.replace("Get it", "").trim())
}

// The days of the lines that have a "Get it" button.
pub fn days_with_button(tab: BrowserTab) -> List<Text> {
  tab.texts(css(".tags li:has(button) .due"))
}

// ---- What the canvases show ----

// The color at a percentage of a canvas's width, and at a y in a picture that's `height` tall.
pub fn pixel(tab: BrowserTab, canvas: Str, percent: F64, y: F64, height: F64 = 760.0) -> TestColor {
  box = tab.bounding_box(css(canvas))
  tab.color_at(css(canvas), box.width * percent / 100.0, box.height * y / height)
}

pub fn paper_kind(color: TestColor) -> Text? {
  match (color.r, color.g, color.b) {
    (0xff, 0xc9, 0xcf) => "sock"
    (0xc3, 0xe2, 0xf7) => "bone"
    (0xd3, 0xee, 0xb0) => "ball"
    else => none
  }
}

// The kinds of the cards that are drawn in a hole, from the bottom up, as told by their paper. The
// point is clear of a tag and of a set's points.
pub fn drawn_pile(tab: BrowserTab, spot: Spot) -> List<Text> {
  [0, 1, 2, 3, 4, 5, 6].filter_map(
    level => paper_kind(pixel(tab, "#yard", F64(spot.x) + 2.8, 659.0 - 39.0 * F64(level)))
  )
}

// The grass at each hole, from the left. It's "o" if it's lit, "#" if it's shaded, and otherwise
// ".".
pub fn drawn_lawn(tab: BrowserTab) -> Text {
  Spot.all
    .map(spot => {
      red = pixel(tab, "#yard", F64(spot.x), 372.0).r
      if red > 180 { "o" } else if red < 90 { "#" } else { "." }
    })
    .join("")
}

// ---- Where things are on the screen ----

pub fn window_of(width: Int, height: Int) -> BoundingBox {
  BoundingBox { x: 0.0, y: 0.0, width: F64(width), height: F64(height) }
}

// Whether each match lies wholly inside `frame`. The test fails if there are none.
pub fn is_within(tab: BrowserTab, selector: Str, frame: BoundingBox) -> Bool {
  tab.bounding_boxes(css(selector)).all(
    box => frame.x <= box.x
      and box.x + box.width <= frame.x + frame.width
      and frame.y <= box.y
      and box.y + box.height <= frame.y + frame.height
  )
}
