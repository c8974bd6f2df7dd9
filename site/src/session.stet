// The game that's being played, and what the player is about to do in it.
import router
import ./picture/motion { Motion }
import ./playback { Cue }
import ./rules/game { Dig, Game, Move, Refusal }
import ./rules/week { deal }
import ./rules/yard { Spot }

pub var latest = Game(deal(router.query("yard")?.to_int() else 1), :biscuit)

pub live is_raid_playing = playback.cue?.motion == :raid

// The game as the page's words tell it. They hold back a raid's result until it has been shown.
pub live game = if @is_raid_playing and playback.cue is some(cue) { cue.game } else { @latest }

// This is the kind of dig that picking a hole will make.
pub var tool = Dig.bury(0)

// A midnight move takes two picks. This is the first, and the game only changes at the second.
pub var lifted: Spot? = none
pub var refusal: Refusal? = none

pub fn choose(tool: Dig) {
  @tool = tool
  @refusal = none
}

pub fn pick_hole(spot: Spot) {
  match @latest.phase {
    :daylight(_) => play(:dig(spot, @tool))
    :midnight(_) => pick_at_midnight(spot)
    :raided | :over => {}
  }
}

fn pick_at_midnight(spot: Spot) {
  if @lifted == spot { return put_back() }
  if @lifted is some(from) { return play(:carry(from, spot)) }
  @refusal = @latest.lift_refusal(spot)
  if @refusal is none { lift(spot) }
}

pub fn put_back() {
  if @lifted is not none { lift(none) }
  @refusal = none
}

fn lift(spot: Spot?) {
  playback.start(Cue { motion: :dig, game: @latest, lifted: @lifted })
  @lifted = spot
}

pub fn play(move: Move) {
  @refusal = @latest.refusal(move)
  cue = Cue { motion: motion_of(move), game: @latest, lifted: @lifted }
  if not @latest.play(move) { return }
  playback.start(cue)
  @lifted = none

  // Bluffs often come in pairs, so the second shouldn't bury a card by surprise.
  if move is not :dig(_, :pretend) { @tool = usual_tool(@latest) }
}

fn usual_tool(game: Game) -> Dig {
  if game.stash.mouth.is_empty() { :pretend } else { :bury(0) }
}

table motion_of(move: Move) -> Motion {
  :sleep => :raid
  :wake  => :sunrise
  else   => :dig
}
