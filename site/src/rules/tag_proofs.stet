// What a tag earns, and that it changes nothing else. Nothing here runs.
import ./cards { match_up }
import ./game { Game, Move, after }
import ./playthrough { Playthrough, after_all }
import ./secrecy { look_alike }
import ./week { Day, deal }
import ./yard { Spot }

spec fn beyond_sets(game: Game) -> Int { game.points() - game.stash.points() }

pub proof fn a_tag_earns_its_points_at_its_nightfall(game: Game, move: Move) {
  spec later = after(game, move)
  spec is_nightfall = game.phase is :daylight(_) and later.phase is :midnight(_)
  spec is_held = any card in later.stash.mouth { card.tag == game.day }
  claim beyond_sets(later) == beyond_sets(game) + if is_nightfall and is_held { 25 } else { 0 }
}

// So the card that's fetched is its tag's own, and no other could stand in for it.
pub proof fn no_two_finds_share_a_tag(seed: Int, day: Day, other_day: Day) {
  spec finds = deal(seed).with_tags(seed).finds
  claim every i, card in finds[Int(day)] {
    every j, other in finds[Int(other_day)] {
      if card.tag is not none and card.tag == other.tag { day == other_day and i == j }
    }
  }
}

spec fn differ_only_in_tags(a: Game, b: Game) -> Bool {
  look_alike(a, b)
    and every day: Day { match_up(a.week.finds[Int(day)], b.week.finds[Int(day)]) }
    and match_up(a.stash.finds, b.stash.finds)
    and match_up(a.stash.mouth, b.stash.mouth)
    and every spot: Spot { match_up(a.stash.hole(spot).cards, b.stash.hole(spot).cards) }
    and match_up(a.stash.stolen, b.stash.stolen)
    and match_up(a.stash.tidied, b.stash.tidied)
}

pub proof fn tags_change_no_move(a: Game, b: Game, move: Move) {
  require differ_only_in_tags(a, b)
  claim a.refusal(move) == b.refusal(move)
  claim differ_only_in_tags(after(a, move), after(b, move))
}

// Tags tell him nothing, and move no card. His clues say which hole each raid was on, so the raids
// are the same too. The proof plays the two weeks side by side.
pub fn tags_change_no_week(plain: Playthrough, with_fetch: Playthrough) {
  require not plain.is_fetch and with_fetch == Playthrough { ..plain, is_fetch: true }
  claim differ_only_in_tags(plain.replay(), with_fetch.replay())

  var a = plain.start(), b = with_fetch.start()
  for i, move in plain.moves {
    invariant identical(a, after_all(plain.start(), plain.moves[..i]))
    invariant identical(b, after_all(with_fetch.start(), plain.moves[..i]))
    invariant differ_only_in_tags(a, b)

    proof tags_change_no_move(a, b, move)
    a = after(a, move)
    b = after(b, move)
  }
}
