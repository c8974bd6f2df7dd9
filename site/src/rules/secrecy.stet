// The neighbor can't cheat. These compare two games that have looked the same from the fence,
// whatever each one's holes really hold. Nothing here runs.
import ./game { Dig, Game, after, allows }
import ./yard { Spot }

pub spec fn look_alike(a: Game, b: Game) -> Bool {
  a.week.yard == b.week.yard
    and a.week.patrols == b.week.patrols
    and a.neighbor == b.neighbor
    and a.day == b.day
    and a.phase == b.phase
    and a.clues == b.clues
}

pub proof fn a_pretend_dig_looks_real(a: Game, b: Game, spot: Spot, real: Dig) {
  require look_alike(a, b) and allows(a, :dig(spot, real))
  claim allows(b, :dig(spot, :pretend))
  claim look_alike(after(a, :dig(spot, real)), after(b, :dig(spot, :pretend)))
}

pub proof fn hidden_moves_leave_no_clue(game: Game, spot: Spot, dig: Dig, other: Spot) {
  claim if not game.is_watched(spot) { after(game, :dig(spot, dig)).clues == game.clues }
  claim after(game, :carry(spot, other)).clues == game.clues
}

pub proof fn the_truth_never_sways_a_raid(a: Game, b: Game) {
  require a.neighbor == b.neighbor and a.clues == b.clues
  require allows(a, :sleep) and allows(b, :sleep)
  claim after(a, :sleep).nights.last()?.target == after(b, :sleep).nights.last()?.target
}

// What's kept for the week's end is the map that he really used, and the holes as they really were.
pub proof fn a_night_is_recorded_truly(game: Game) {
  require allows(game, :sleep)
  claim after(game, :sleep).nights.last() is some(night)
    and night.holes == game.stash.holes
    and night.map == game.neighbor.mental_map(game.clues)
    and night.target == night.map.target()

  claim after(game, :sleep).nights.last() is some(night)
    and night.day == game.day
    and night.diary == game.diary

  // Putting the recorded loot back would leave the hole just as it was.
  claim after(game, :sleep).nights.last() is some(night)
    and after(game, :sleep).stash.hole(night.target).cards + night.loot.reversed()
      == game.stash.hole(night.target).cards
}

pub proof fn the_diary_says_seen_just_when_he_got_a_clue(game: Game, spot: Spot, dig: Dig) {
  require allows(game, :dig(spot, dig))

  spec later = after(game, :dig(spot, dig))
  claim later.diary.last() is some(:dug(_, _, was_seen)) and was_seen == (later.clues != game.clues)
}
