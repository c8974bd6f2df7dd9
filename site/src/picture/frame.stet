// What the yard looks like at one instant, as plain values.
import ../rules/cards { Card }
import ../rules/game { Game, moves_per_night }
import ../rules/lifted { lifted_card, shown_mouth, shown_pile }
import ../rules/yard { Gap, Spot }
import ./dogs { Pose }
import ./layout { Layout, ground, prop_row }

// A card on its way up or down a shaft.
pub data LooseCard { card: Card, spot: Spot, y: F64 }

// `peek` is how far the neighbor has come up in his gap, from 0 to 1. `gaze` is the gap that the
// light and shade on the lawn are cast from.
pub data Frame {
  hour: F64,
  piles: List<List<Card>>,
  loose: List<LooseCard> = [],
  dog: Pose,
  gap: Gap?,
  gaze: Gap?,
  peek: F64 = 1.0,
  is_noticed: Bool = false,
  thief: Pose? = none,
  remark: Text = "",
  is_praised: Bool = false,
}

// The yard between two moves.
pub fn at_rest(layout: Layout, game: Game, lifted: Spot?) -> Frame {
  var frame = Frame {
    hour: if game.phase is :daylight(hour) { F64(Int(hour)) } else { 4.0 },
    piles: Spot.all.map(spot => shown_pile(game, lifted, spot)),
    dog: match game.diary.last() {
      some(:dug(spot, _, _)) | some(:carried(_, _, spot)) => beside(layout, spot)
      none => at_kennel(layout, game)
    },
    gap: game.gap(),
    gaze: game.gap(),
  }

  if lifted_card(game, lifted) is some(out) { frame.dog = beside(layout, out.from) }
  frame.dog.carrying = shown_mouth(game, lifted)

  // The praise for a fetch lasts until you get on with the night, so it shows with no motion too.
  frame.is_praised = game.phase == :midnight(moves_per_night)
    and lifted is none
    and game.fetched.last()?.tag == game.day

  if game.phase == :raided and game.nights.last() is some(night) {
    frame.dog.gait = :sleeping
    frame.thief = Pose { ..beside(layout, night.target), carrying: night.loot }
    frame.remark = remark(night.loot.size, game.stash.hole(night.target).cards.size)
  }

  frame
}

table remark(taken: Int, left: Int) -> Str {
  0 | _ => "Empty?!"
  _ | 0 => "Mine now!"
  _ | _ => "And there's more!"
}

// A dog stands on the side of a hole that's nearer the middle, so that it stays in the picture.
pub fn beside(layout: Layout, spot: Spot) -> Pose {
  facing = if spot.x < 50 { -1.0 } else { 1.0 }
  Pose { x: layout.x(spot.x) - facing * layout.card_width() * 0.375, y: ground - 10.0, facing }
}

fn at_kennel(layout: Layout, game: Game) -> Pose {
  x = game.week.yard.props.first_where(prop => prop.kind == :kennel)?.x else 50
  Pose { x: layout.x(x), y: prop_row + 36.0, facing: if x > 50 { -1.0 } else { 1.0 } }
}
