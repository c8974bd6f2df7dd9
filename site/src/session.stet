// The game that's being played, and what the player is about to do in it.
import ./best_scores
import ./picture/motion { Motion }
import ./playback { Cue }
import ./rules/cards { Card }
import ./rules/game { Dig, Game, Move }
import ./rules/get_it_button { Press, press_for }
import ./rules/lifted { shown_mouth }
import ./rules/playthrough { Playthrough }
import ./rules/yard { Spot }
import ./saves
import ./sound { Sound }
import ./words

pub live latest = saves.current.replay()

pub live is_raid_playing = playback.cue?.motion == :raid

// The game as the page's words tell it. They hold back a raid's result until it has been shown.
pub live game = if @is_raid_playing and playback.cue is some(cue) { cue.game } else { @latest }

// `tool` is the kind of dig that picking a hole will make. `lifted` is the first pick of a midnight
// move, as rules/lifted.stet explains. `excuse` says why the last thing tried was refused.
data Intent { tool: Dig? = none, lifted: Spot? = none, excuse: Text? = none }

// An intent lapses as soon as the game moves on, even if it was another tab that moved it.
var last_intent = (saves.current, Intent {})
live intent = if @last_intent.0 == saves.current { @last_intent.1 } else { Intent {} }

pub live tool = @intent.tool else usual_tool(@latest)
pub live lifted = @intent.lifted
pub live excuse = @intent.excuse
pub live can_undo = @lifted is not none or saves.current.can_undo()

pub live mouth = shown_mouth(@game, @lifted)

fn intend(intent: Intent) { @last_intent = (saves.current, intent) }

fn usual_tool(game: Game) -> Dig {
  if game.stash.mouth.is_empty() { :pretend } else { :bury(0) }
}

pub fn choose(tool: Dig) {
  if @latest.phase is not :daylight(_) { return }
  if tool is :bury(slot) and slot >= @latest.stash.mouth.size { return }
  intend(Intent { tool })
}

pub fn pick_hole(spot: Spot) {
  match @latest.phase {
    :daylight(_) => play(:dig(spot, @tool))
    :midnight(_) => pick_at_midnight(spot)
    :raided | :over => {}
  }
}

fn pick_at_midnight(spot: Spot) {
  if @lifted == spot { return lift(none) }
  if @lifted is some(from) { return play(:carry(from, spot)) }
  if @latest.lift_refusal(spot) is some(why) { refuse(words.excuse(why)) } else { lift(spot) }
}

// What a tagged card's "Get it" button would do, or none if it has no button.
pub fn button_for(card: Card) -> Press? {
  if @is_raid_playing { none } else { press_for(@latest, card, @lifted) }
}

pub fn get(card: Card) {
  press = button_for(card) else return
  if saves.catch_up() { return }
  match press {
    :dig_up(spot) => play(:dig(spot, :unearth))
    :lift(spot) => lift(spot)
    :refused(why) => refuse(words.excuse(why))
    :blocked(obstacle) => refuse(words.describe_obstacle(obstacle))
  }
}

fn lift(spot: Spot?) {
  animate(:dig)
  sound.play(:dig)
  intend(Intent { lifted: spot })
}

// The view that shows `excuse` has to give it this id, so that a refusal can scroll to it.
pub const prompt_id = "prompt"

// The prompt gives the reason. Scrolling to it leaves the focus where it is.
fn refuse(why: Str) {
  intend(Intent { ..@intent, excuse: why })
  Window.scroll_into_view(prompt_id)
}

pub fn play(move: Move) {
  if saves.catch_up() { return }
  if @latest.refusal(move) is some(why) { return refuse(words.excuse(why)) }
  points_before = @latest.points()
  animate(motion_of(move))
  saves.add(move)
  sound.play(if @latest.points() > points_before { :bigger_set } else { sound_of(move) })
  if move == :sleep { sound_raid_result() }
  if @latest.phase == :over {
    best_scores.note(@latest.neighbor, saves.current.is_fetch, @latest.points())
  }

  // Bluffs often come in pairs, so the second shouldn't bury a card by surprise.
  intend(Intent { tool: if move is :dig(_, :pretend) { :pretend } else { none } })
}

pub fn undo() {
  if saves.catch_up() { return }
  if @lifted is not none { return lift(none) }
  if not @can_undo { return }
  playback.cancel()
  saves.undo()
  intend(Intent {})
}

// Returns false if it only found another tab's moves, which the player should see before ending
// them.
pub fn begin(playthrough: Playthrough) -> Bool {
  if saves.catch_up() { return false }
  playback.cancel()
  saves.open(playthrough)
  intend(Intent {})

  // The page would keep the last week's scroll, which on a short screen can hide the first move.
  Window.scroll("html", 0, 0)
  true
}

// Call this just before the change that it's to show.
fn animate(motion: Motion) {
  playback.start(Cue { motion, game: @latest, lifted: @lifted })
}

table motion_of(move: Move) -> Motion {
  :sleep => :raid
  :wake  => :sunrise
  else   => :dig
}

// The sound of the move that has just been made.
fn sound_of(move: Move) -> Sound {
  match move {
    :sleep => :tiptoe
    :wake => if @latest.phase == :over { :fanfare } else { :birdsong }
    else => if @latest.diary.last() is some(:dug(_, _, true)) { :seen_dig } else { :dig }
  }
}

action sound_raid_result() {
  restart if running

  await until not @is_raid_playing
  if @latest.phase == :raided and @latest.nights.last() is some(night) {
    sound.play(if night.loot.is_empty() { :fooled } else { :robbed })
  }
}
