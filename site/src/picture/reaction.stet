// The picture gives no bluff away at the fence. Nothing here runs.
import ../rules/game { Dig, Game }
import ../rules/secrecy { after, allows }
import ../rules/yard { Spot }
import ./frame { Frame, at_rest }
import ./layout { Layout }
import ./motion { Motion }

fn during_dig(layout: Layout, game: Game, spot: Spot, dig: Dig, progress: F64) -> Frame {
  later = after(game, :dig(spot, dig))
  Motion.dig.frame(
    layout,
    later,
    at_rest(layout, game, none),
    at_rest(layout, later, none),
    progress,
  )
}

pub proof fn he_reacts_alike_to_every_dig(
  layout: Layout,
  game: Game,
  spot: Spot,
  dig: Dig,
  progress: F64,
) {
  require allows(game, :dig(spot, dig))

  spec real = during_dig(layout, game, spot, dig, progress)
  spec bluff = during_dig(layout, game, spot, :pretend, progress)
  claim real.gap == bluff.gap
  claim real.is_noticed == bluff.is_noticed
  claim identical(real.peek, bluff.peek)

  // His eyes follow your dog.
  claim identical(real.dog.x, bluff.dog.x)
}

pub proof fn he_reacts_to_just_the_digs_that_he_sees(
  layout: Layout,
  game: Game,
  spot: Spot,
  dig: Dig,
  progress: F64,
) {
  require allows(game, :dig(spot, dig))
  claim if during_dig(layout, game, spot, dig, progress).is_noticed { game.is_watched(spot) }

  spec halfway = during_dig(layout, game, spot, dig, 0.5)
  claim halfway.is_noticed == game.is_watched(spot)
}
