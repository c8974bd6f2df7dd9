import ./cards { Card }
import ./game { Dig, Game, Move }
import ./week { Week }
import ./yard { Gap, Prop, Spot, Yard }

pub const sock = Card { kind: :sock }
pub const bone = Card { kind: :bone }
pub const ball = Card { kind: :ball }
pub const golden_sock = Card { kind: :sock, is_golden: true }

// Every day brings a sock, a bone and a ball, and the neighbor goes from left to right. The one
// bush hides Clover at dawn, Daisy in the morning and Poppy in the afternoon.
pub fn plain_week() -> Week {
  finds: List<Card> = [sock, bone, ball]
  Week {
    yard: Yard { props: [Prop { kind: :bush, x: 35 }] },
    finds: [finds; 7],
    patrols: [Gap.all; 7],
  }
}

pub fn play_all(edit game: Game, moves: [Move]) {
  for move in moves { expect game.play(move) }
}

pub fn allowed_moves(game: Game) -> List<Move> {
  digs: List<Dig> = [:bury(0), :bury(1), :pretend, :unearth]
  var moves: List<Move> = [:sleep, :wake]
  for spot in Spot.all {
    for dig in digs { moves.push(:dig(spot, dig)) }
    for to in Spot.all { moves.push(:carry(spot, to)) }
  }

  moves.filter(move => game.refusal(move) is none)
}
