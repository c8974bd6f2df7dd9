// Cards, weeks and moves that the tests share. The steps on a page are in ../driver.tests.
import ./cards { Card }
import ./game { Dig, Game, Move }
import ./neighbor { Neighbor }
import ./week { Week, deal }
import ./yard { Gap, Prop, Spot, Yard }

pub const sock = Card { kind: :sock }
pub const bone = Card { kind: :bone }
pub const ball = Card { kind: :ball }
pub const golden_sock = Card { kind: :sock, is_golden: true }

// Every day brings a sock, a bone and a ball, and the neighbor goes from left to right. The one
// bush hides Clover at dawn, Daisy in the morning and Poppy in the afternoon.
pub fn handmade_week() -> Week {
  finds: List<Card> = [sock, bone, ball]
  Week {
    yard: Yard { props: [Prop { kind: :bush, x: 35 }] },
    finds: [finds; 7],
    patrols: [Gap.all; 7],
  }
}

pub fn play_all(edit game: Game, moves: [Move]) {
  for move in moves { expect game.play(move) }
}

pub fn allowed_moves(game: Game) -> List<Move> {
  digs: List<Dig> = [:bury(0), :bury(1), :pretend, :unearth]
  var moves: List<Move> = [:sleep, :wake]
  for spot in Spot.all {
    for dig in digs { moves.push(:dig(spot, dig)) }
    for to in Spot.all { moves.push(:carry(spot, to)) }
  }

  moves.filter(move => game.refusal(move) is none)
}

// Moves in short: "q3" and "w3" bury the left and right cards at the third hole, "p3" pretends and
// "d3" digs up there, "31" is a midnight move to the first hole, "s" sleeps and "." wakes.
pub fn moves_from(script: Str) -> List<Move> {
  script.words().list().map(word => match word.bytes {
    ['s'] => Move.sleep
    ['.'] => Move.wake
    ['q', at] => Move.dig(spot_at(at), :bury(0))
    ['w', at] => Move.dig(spot_at(at), :bury(1))
    ['p', at] => Move.dig(spot_at(at), :pretend)
    ['d', at] => Move.dig(spot_at(at), :unearth)
    [from, to] => Move.carry(spot_at(from), spot_at(to))
    else => panic("that's no move")
  })
}

fn spot_at(key: u8) -> Spot { Spot.all[Int(key - '1')] }

pub fn play_script(edit game: Game, script: Str) { play_all(edit game, moves_from(script)) }

// Yard 7 as a fetch week, after these moves. Its tags are on Monday's bone for Wednesday, Tuesday's
// first sock for Sunday, Wednesday's sock for Friday and Thursday's golden bone for Saturday.
pub fn fetch_game(script: Str, neighbor: Neighbor = :pepper) -> Game {
  var game = Game(deal(7).with_tags(7), neighbor)
  play_script(edit game, script)
  game
}

// The scripts from here on are for yard 7.
pub const idle_day = "p5 p5 p5 p5 s . "

// Pepper steals the tagged bone on Monday night.
pub const bone_stolen = "q3 q2 q2 p5 s . "

// It's Wednesday's dusk against Pepper. Your mouth is empty, and the tagged bone is alone in Poppy.
pub const bone_in_reach = "q1 q2 q5 p4 s . p3 q2 w2 q5 s . q5 q4 q4 "

// The same, but Pepper has stolen Sunday's sock. Friday's is on top in Iris.
pub const two_in_reach = "q1 q2 q5 p4 s . p3 w4 w2 q2 s . q5 q4 q4 "

// Each day of a week against Baron that fetches all but the golden bone.
pub const legendary_days: List<Text> = [
  "w3 q1 q5 p4 32 s",
  "w4 w2 q2 d1 s",
  "w1 w4 w4 p1 12 s",
  "q4 q1 w5 q4 14 21 s",
  "q5 q3 d1 q1 23 12 s",
  "w4 w5 w5 q2 31 32 s",
  "w2 q3 d1 q5 35 s",
]
