// The frames between one move and the next. `progress` runs from 0 to 1, and each motion ends on
// exactly the frame that it's headed for.
import ../rules/game { Game }
import ../rules/yard { Gap, Spot }
import ./dogs { Pose }
import ./frame { Frame, LooseCard }
import ./layout { Layout, blend, card_y, ground, lawn_top }

pub table Motion | seconds: F64 {
  dig            | 1.1
  raid           | 3.0
  sunrise        | 0.9
}

// `game` is as the move left it.
pub fn Motion.frame(
  self,
  layout: Layout,
  game: Game,
  from: Frame,
  to: Frame,
  progress: F64,
) -> Frame {
  claim result.gaze is none or (result.gaze == to.gaze and result.gap == to.gap)

  if progress >= 1.0 { return to }
  match self {
    :dig =>
      dig(from, to, progress, from.gap is not none and game.diary.last() is some(:dug(_, _, true)))
    :raid => raid(from, to, progress, way_in(layout, game))
    :sunrise => Frame { ..to, hour: 4.0 + progress, peek: part(progress, 0.6, 1.0) }
  }
}

// How far a motion is through the part of it that runs from `start` to `end`, eased at both.
fn part(progress: F64, start: F64, end: F64) -> F64 {
  share = ((progress - start) / (end - start)).clamp(0.0, 1.0)
  share * share * (3.0 - 2.0 * share)
}

// The neighbor stays in his gap until the dig is done, and only then moves on. The next dig already
// counts from his next gap, so the lawn has no light or shade until he's there.
fn dig(from: Frame, to: Frame, progress: F64, is_seen: Bool) -> Frame {
  var frame = with_cards_moving(from, to, part(progress, 0.4, 0.75))
  frame.hour = blend(from.hour, to.hour, part(progress, 0.65, 1.0))
  frame.dog = run(from.dog, to.dog, part(progress, 0.0, 0.25))
  frame.is_praised = to.is_praised and progress >= 0.75
  if progress < 0.4 { frame.dog.carrying = from.dog.carrying }
  if 0.25 <= progress < 0.7 {
    frame.dog.gait = :digging
    frame.is_noticed = is_seen
  }

  swap = part(progress, 0.7, 1.0)
  if swap < 0.5 {
    frame.gap = from.gap
    frame.gaze = none
  }

  frame.peek = (swap * 2.0 - 1.0).abs()
  frame
}

fn raid(from: Frame, to: Frame, progress: F64, entrance: Pose) -> Frame {
  at_hole = to.thief else return to
  var frame = with_cards_moving(from, to, part(progress, 0.78, 1.0))
  frame.dog = run(from.dog, to.dog, part(progress, 0.0, 0.15))
  frame.remark = ""
  var thief = Pose { ..run(entrance, at_hole, part(progress, 0.22, 0.6)), carrying: [] }
  if progress >= 0.6 { thief.gait = :digging }
  frame.thief = if progress < 0.2 { none } else { thief }
  frame
}

// He comes through the nearest gap that gives him a clear run at the hole.
fn way_in(layout: Layout, game: Game) -> Pose {
  target = game.nights.last()?.target else Spot.poppy
  gap = Gap.all.sorted_by(
    it => (not game.week.yard.is_in_sight(it, target), (it.x - target.x).abs())
  )[0]
  Pose { x: layout.x(gap.x), y: lawn_top + 4.0 }
}

fn run(from: Pose, to: Pose, share: F64) -> Pose {
  if share >= 1.0 or (from.x, from.y) == (to.x, to.y) { return to }
  Pose {
    x: blend(from.x, to.x, share),
    y: blend(from.y, to.y, share),
    facing: if to.x < from.x { -1.0 } else { 1.0 },
    gait: :running,
    carrying: to.carrying,
  }
}

// The cards that a pile gains fall down its shaft, and those that it loses rise.
fn with_cards_moving(from: Frame, to: Frame, share: F64) -> Frame {
  if share >= 1.0 { return to }
  var frame = Frame { ..to, piles: from.piles }
  if share <= 0.0 { return frame }
  for spot in Spot.all {
    (before, after) = (from.piles[Int(spot)], to.piles[Int(spot)])
    is_growing = after.size > before.size
    taller = if is_growing { after[..] } else { before[..] }
    sunk = if is_growing { share } else { 1.0 - share }
    settled = min(before.size, after.size)
    frame.piles[Int(spot)].truncate(settled)
    for level in settled..taller.size {
      frame.loose.push(LooseCard {
        card: taller[level],
        spot,
        y: blend(ground - 10.0, card_y(level), sunk),
      })
    }
  }

  frame
}
