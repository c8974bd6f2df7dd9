// The picture of him at the fence is honest, and gives no bluff away. Nothing here runs.
import ../rules/game { Dig, Game, after, allows }
import ../rules/yard { Gap, Spot }
import ./frame { Frame, at_rest }
import ./layout { Layout }
import ./motion { Motion }

fn during_dig(layout: Layout, game: Game, spot: Spot, dig: Dig, progress: F64) -> Frame {
  later = after(game, :dig(spot, dig))
  Motion.dig.frame(
    layout,
    later,
    at_rest(layout, game, none),
    at_rest(layout, later, none),
    progress,
  )
}

pub proof fn he_reacts_alike_to_every_dig(
  layout: Layout,
  game: Game,
  spot: Spot,
  dig: Dig,
  progress: F64,
) {
  require allows(game, :dig(spot, dig))

  spec real = during_dig(layout, game, spot, dig, progress)
  spec bluff = during_dig(layout, game, spot, :pretend, progress)
  claim real.gap == bluff.gap
  claim real.gaze == bluff.gaze
  claim real.is_noticed == bluff.is_noticed
  claim identical(real.peek, bluff.peek)

  // His eyes follow your dog.
  claim identical(real.dog.x, bluff.dog.x)
}

pub proof fn he_reacts_to_just_the_digs_that_he_sees(
  layout: Layout,
  game: Game,
  spot: Spot,
  dig: Dig,
  progress: F64,
) {
  require allows(game, :dig(spot, dig))
  claim if during_dig(layout, game, spot, dig, progress).is_noticed { game.is_watched(spot) }

  spec halfway = during_dig(layout, game, spot, dig, 0.5)
  claim halfway.is_noticed == game.is_watched(spot)
}

// Between moves, the shade is cast from the gap that the next dig is seen from.
pub proof fn the_gap_on_show_is_the_one_that_counts(
  layout: Layout,
  game: Game,
  spot: Spot,
  dig: Dig,
) {
  require allows(game, :dig(spot, dig))
  claim at_rest(layout, game, none).gap is some(gap) and foretells(game, gap, spot, dig)
  claim at_rest(layout, game, none).gaze == at_rest(layout, game, none).gap
}

// You can dig during any motion, so any shade that one shows has to be right for that dig.
pub proof fn the_shade_is_never_out_of_date(
  layout: Layout,
  game: Game,
  spot: Spot,
  dig: Dig,
  motion: Motion,
  from: Frame,
  lifted: Spot?,
  progress: F64,
) {
  require allows(game, :dig(spot, dig))

  claim if motion.frame(layout, game, from, at_rest(layout, game, lifted), progress) returns frame {
    if frame.gaze is some(gap) { frame.gap == gap and foretells(game, gap, spot, dig) }
  }

  // A motion only ever shows the shade that it ends on, which is cast from the gap that counts.
  prove at_rest(layout, game, lifted).gaze == game.gap()
}

// The hole can be seen from this gap just if the dig would give him a clue.
spec fn foretells(game: Game, gap: Gap, spot: Spot, dig: Dig) -> Bool {
  game.week.yard.is_in_sight(gap, spot) == (after(game, :dig(spot, dig)).clues != game.clues)
}
