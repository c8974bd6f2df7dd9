// The game that's being played, and what the player is about to do in it.
import router
import ./rules/game { Dig, Game, Move, Refusal }
import ./rules/week { deal }
import ./rules/yard { Spot }

pub var game = Game(deal(router.query("yard")?.to_int() else 1), :biscuit)

// This is the kind of dig that picking a hole will make.
pub var tool = Dig.bury(0)

// A midnight move takes two picks. This is the first, and the game only changes at the second.
pub var lifted: Spot? = none
pub var refusal: Refusal? = none

pub fn choose(tool: Dig) {
  @tool = tool
  @refusal = none
}

pub fn pick_hole(spot: Spot) {
  match @game.phase {
    :daylight(_) => play(:dig(spot, @tool))
    :midnight(_) => pick_at_midnight(spot)
    :raided | :over => {}
  }
}

fn pick_at_midnight(spot: Spot) {
  if @lifted == spot { return put_back() }
  if @lifted is some(from) { return play(:carry(from, spot)) }
  @refusal = @game.lift_refusal(spot)
  if @refusal is none { @lifted = spot }
}

pub fn put_back() {
  @lifted = none
  @refusal = none
}

pub fn play(move: Move) {
  @refusal = @game.refusal(move)
  if not @game.play(move) { return }
  @lifted = none

  // Bluffs often come in pairs, so the second shouldn't bury a card by surprise.
  if move is not :dig(_, :pretend) { @tool = usual_tool(@game) }
}

fn usual_tool(game: Game) -> Dig {
  if game.stash.mouth.is_empty() { :pretend } else { :bury(0) }
}
