// A week of play. Each day has four digs, then up to two midnight moves, and then a raid.
// The code comes first, and the model that its claims compare it with is at the end.
import ./cards { Card }
import ./hole { Hole }
import ./neighbor { Clue, MentalMap, Neighbor }
import ./stash { Stash, copies_in }
import ./week { Day, Hour, Week }
import ./yard { Gap, Spot }

pub const moves_per_night = 2
pub const points_per_fetch = 25

pub type Dig = bury(slot: Int) | pretend | unearth
pub type Move = dig(Spot, Dig) | carry(from: Spot, to: Spot) | sleep | wake
pub type Phase = daylight(Hour) | midnight(moves_left: Int) | raided | over

pub type Refusal =
  | wrong_time
  | no_such_card
  | mouth_full
  | hole_full
  | hole_empty
  | same_hole
  | too_tired

// The diary has the whole truth. It's for the player, and the neighbor never reads it.
pub type Deed = buried(Card) | pretended | unearthed(Card)
pub type Entry = dug(Spot, Deed, was_seen: Bool) | carried(Card, from: Spot, to: Spot)

// `holes` and `map` are as they stood just before the raid.
pub data Night {
  day: Day,
  diary: List<Entry>,
  holes: [Hole; 5],
  map: MentalMap,
  target: Spot,
  loot: List<Card>,
}

pub type Game {
  pub readonly week: Week,
  pub readonly neighbor: Neighbor,
  pub readonly stash: Stash,
  pub readonly day: Day = :monday,
  pub readonly phase: Phase = :daylight(:dawn),
  pub readonly clues: List<Clue> = [],
  pub readonly diary: List<Entry> = [],
  pub readonly nights: List<Night> = [],
  pub readonly fetched: List<Card> = [],
}
  // There's exactly one raid a night, for seven nights.
  claim @nights.size == Int(@day) + if @phase is :raided | :over { 1 } else { 0 }
  claim if @phase == :over { @day == :sunday and @nights.size == 7 }
  // Every day has four digs before its raid, and at most two midnight moves.
  claim every night in @nights { digs_in(night.diary) == 4 and carries_in(night.diary) <= 2 }
  claim match @phase {
    :daylight(hour) => digs_in(@diary) == Int(hour) and carries_in(@diary) == 0
    :midnight(left) => digs_in(@diary) == 4 and left >= 0 and carries_in(@diary) + left == 2
    :raided | :over => @diary.is_empty()
  }
  // The nights account for all that he has stolen.
  claim @stash.stolen == @nights.flat_map(night => night.loot)
  // No tag is fetched before its nightfall, or twice.
  claim every card in @fetched { card.tag is some(due) and has_fallen(due, @day, @phase) }
  claim every due: Day { @fetched.count(card => card.tag == due) <= 1 }

pub fn Game.new(week: Week, neighbor: Neighbor) -> Game {
  claim result.week == week and result.neighbor == neighbor
  claim result.day == :monday and result.phase == :daylight(:dawn)
  claim result.clues.is_empty() and result.fetched.is_empty()
  claim result.stash.mouth + result.stash.finds == week.finds[0]
  claim result.stash.stolen.is_empty() and result.stash.tidied.is_empty()
  claim every spot: Spot { result.stash.hole(spot).cards.is_empty() }

  var stash = Stash()
  stash.add_finds(week.finds[0])
  Game { week, neighbor, stash }
}

pub fn Game.fetch_points(self) -> Int { points_per_fetch * @fetched.size }

pub fn Game.points(self) -> Int {
  // The score is the sets and the fetches, and nothing else.
  claim result == @stash.points() + 25 * @fetched.size

  @stash.points() + @fetch_points()
}

// Where the neighbor is peeking now. He doesn't at night.
pub fn Game.gap(self) -> Gap? {
  :daylight(hour) = @phase else return none
  @week.gap_at(@day, hour)
}

pub fn Game.is_watched(self, spot: Spot) -> Bool {
  claim result == @has_sight_of(spot)

  @gap() is some(gap) and @week.yard.is_in_sight(gap, spot)
}

// Why a move can't be made, or none if it can.
pub fn Game.refusal(self, move: Move) -> Refusal? {
  match (move, @phase) {
    (:dig(spot, dig), :daylight(_)) => @dig_refusal(spot, dig)
    (:carry(from, to), :midnight(_)) => @carry_refusal(from, to)
    (:sleep, :midnight(_)) | (:wake, :raided) => none
    else => :wrong_time
  }
}

fn Game.dig_refusal(self, spot: Spot, dig: Dig) -> Refusal? {
  match dig {
    :bury(slot) if slot < 0 or slot >= @stash.mouth.size => :no_such_card
    :bury(_) if @stash.hole(spot).is_full() => :hole_full
    :unearth => @lift_refusal(spot)
    else => none
  }
}

fn Game.carry_refusal(self, from: Spot, to: Spot) -> Refusal? {
  if @lift_refusal(from) is some(refusal) { return refusal }
  if from == to { return :same_hole }
  if @stash.hole(to).is_full() { return :hole_full }
  none
}

// Why you can't take the top card of a hole in your mouth, or none if you can.
pub fn Game.lift_refusal(self, spot: Spot) -> Refusal? {
  if @phase is :midnight(moves_left) and moves_left <= 0 { return :too_tired }
  if not @stash.has_room() { return :mouth_full }
  if @stash.hole(spot).is_empty() { return :hole_empty }
  none
}

// This is the only way to change a game, so its claims are the rules of the whole page.
pub fn Game.play(edit self, move: Move) -> Bool {
  claim never panics
  claim result == (old @refusal(move) is none)
  claim if not result { identical(self, old self) }
  claim identical(@week, old @week) and @neighbor == old @neighbor
  claim if result { @phase == (old self).phase_after(move) }
  claim Int(@day) == Int(old @day) + if result and @phase == :daylight(:dawn) { 1 } else { 0 }
  claim if result { @clues == old @clues + (old self).clues_given_by(move) }
  claim every spot: Spot {
    if result { @stash.hole(spot).cards == (old self).pile_after(move, spot) }
  }

  // A card that leaves a pile goes to your mouth or to the thief. You hold the first two cards that
  // are yours to bury, and the rest wait on the lawn until the day's last dig.
  spec unburied = (old self).unburied_after(move)
  spec held = min(unburied.size, 2)
  claim if result {
    @stash.stolen == old @stash.stolen + (old self).loot_from(move)
  }

  claim if result { @stash.mouth == unburied[..held] }
  claim if result and old @phase != :daylight(:dusk) {
    @stash.finds == unburied[held..] and @stash.tidied == old @stash.tidied
  }

  claim if result and old @phase == :daylight(:dusk) {
    @stash.finds.is_empty() and @stash.tidied == old @stash.tidied + unburied[held..]
  }

  // The diary gets one true entry for each dig or midnight move. A raid files it with the night,
  // and a night that's been recorded never changes.
  claim if result and move != :sleep {
    @diary == old @diary + (old self).entries_for(move) and @nights == old @nights
  }

  claim if result and move == :sleep {
    @diary.is_empty() and @nights[..@nights.size - 1] == old @nights
  }

  // A card is fetched just if it's in your mouth after the last dig of the day that its tag names.
  // No other move adds a fetch, and none takes one away.
  claim if result and old @phase == :daylight(:dusk) and @stash.mouth.any(it => it.tag == @day) {
    any card in @stash.mouth { card.tag == @day and @fetched == old @fetched + [card] }
  } else {
    @fetched == old @fetched
  }

  // No card is ever lost or copied, and new ones come only with the morning.
  claim every card: Card {
    @stash.copies(card)
      == old @stash.copies(card)
        + if @day == old @day { 0 } else { copies_in(@week.finds[Int(@day)], card) }
  }

  if @refusal(move) is not none { return false }
  match move {
    :dig(spot, dig) => @dig(spot, dig)
    :carry(from, to) => @carry(from, to)
    :sleep => @raid()
    :wake => @wake()
  }

  true
}

fn Game.dig(edit self, spot: Spot, dig: Dig) {
  proved require @refusal(:dig(spot, dig)) is none

  :daylight(hour) = @phase else panic("a dig is refused after dark")
  was_seen = @is_watched(spot)
  if was_seen { @clues.push(:saw_dig(spot)) }
  deed: Deed = match dig {
    :bury(slot) => :buried(@stash.bury(slot, spot))
    :pretend => :pretended
    :unearth => :unearthed(@stash.unearth(spot))
  }

  @diary.push(:dug(spot, deed, was_seen))
  if hour.next() is some(next) {
    @phase = :daylight(next)
  } else {
    @stash.tidy()
    if @stash.mouth.first_where(card => card.tag == @day) is some(card) { @fetched.push(card) }
    @phase = :midnight(moves_per_night)
  }
}

fn Game.carry(edit self, from: Spot, to: Spot) {
  proved require @refusal(:carry(from, to)) is none

  :midnight(moves_left) = @phase else panic("a carry is refused except at midnight")
  card = @stash.carry(from, to)
  @diary.push(:carried(card, from, to))
  @phase = :midnight(moves_left - 1)
}

fn Game.raid(edit self) {
  proved require @phase is :midnight(_)

  map = @neighbor.mental_map(@clues)
  target = map.target()
  holes = @stash.holes
  loot = @stash.steal(target)
  @clues.push(:raided(target, holes[Int(target)].cards.size, @stash.hole(target).cards.size))
  @nights.push(Night { day: @day, diary: replace(edit @diary, []), holes, map, target, loot })
  @phase = :raided
}

fn Game.wake(edit self) {
  proved require @phase == :raided

  if @day.next() is some(day) {
    @stash.add_finds(@week.finds[Int(day)])
    @day = day
    @phase = :daylight(:dawn)
  } else {
    @phase = :over
  }
}

// ---- For proofs on any subject ----

pub spec fn allows(game: Game, move: Move) -> Bool { game.refusal(move) is none }

// The game as this move leaves it, which is as it was if the move is refused.
pub fn after(take game: Game, move: Move) -> Game {
  _ = game.play(move)
  game
}

// ---- The model ----
// The claims above compare the code with these, which never run. They say the rules over again on
// purpose, so don't merge them with the code: one slip would then change both.

spec fn has_fallen(night: Day, today: Day, phase: Phase) -> Bool {
  Int(night) < Int(today) or (night == today and phase is not :daylight(_))
}

spec fn digs_in(diary: [Entry]) -> Int { diary.count(entry => entry is :dug(_, _, _)) }

pub spec fn carries_in(diary: [Entry]) -> Int { diary.count(entry => entry is :carried(_, _, _)) }

spec fn Game.phase_after(self, move: Move) -> Phase {
  match @phase {
    :daylight(:dawn) => :daylight(:morning)
    :daylight(:morning) => :daylight(:afternoon)
    :daylight(:afternoon) => :daylight(:dusk)
    :daylight(:dusk) => :midnight(2)
    :midnight(_) if move == :sleep => :raided
    :midnight(2) => :midnight(1)
    :midnight(_) => :midnight(0)
    :raided if @day != :sunday => :daylight(:dawn)
    :raided | :over => :over
  }
}

// All that the neighbor learns from a move. It doesn't depend on what kind of dig he saw.
spec fn Game.clues_given_by(self, move: Move) -> [Clue] {
  match move {
    :dig(spot, _) if @has_sight_of(spot) => [Clue.saw_dig(spot)]
    :sleep => {
      found = @stash.hole(@suspect()).cards.size
      [Clue.raided(@suspect(), found, max(found - 2, 0))]
    }
    else => []
  }
}

spec fn Game.has_sight_of(self, spot: Spot) -> Bool {
  @phase is :daylight(hour) and @week.yard.is_in_sight(@week.patrols[Int(@day)][Int(hour)], spot)
}

spec fn Game.entries_for(self, move: Move) -> [Entry] {
  match move {
    :dig(spot, dig) => {
      deed: Deed = match dig {
        :bury(slot) => :buried(@stash.mouth[slot])
        :pretend => :pretended
        :unearth => :unearthed(@top_card(spot))
      }

      [Entry.dug(spot, deed, @has_sight_of(spot))]
    }
    :carry(from, to) => [Entry.carried(@top_card(from), from, to)]
    :sleep | :wake => []
  }
}

// The hole that the clues point to.
spec fn Game.suspect(self) -> Spot { @neighbor.mental_map(@clues).target() }

// A pile only ever changes at its top.
spec fn Game.pile_after(self, move: Move, spot: Spot) -> [Card] {
  pile = @stash.hole(spot).cards
  match move {
    :dig(at, :bury(slot)) if at == spot => pile + [@stash.mouth[slot]]
    :dig(at, :unearth) if at == spot => pile[..pile.size - 1]
    :carry(from, _) if from == spot => pile[..pile.size - 1]
    :carry(from, to) if to == spot => pile + [@top_card(from)]
    :sleep if @suspect() == spot => pile[..max(pile.size - 2, 0)]
    else => pile
  }
}

spec fn Game.top_card(self, spot: Spot) -> Card {
  pile = @stash.hole(spot).cards
  pile[pile.size - 1]
}

// The cards in your mouth, and then the finds that are waiting.
spec fn Game.unburied_after(self, move: Move) -> [Card] {
  (mouth, finds) = (@stash.mouth, @stash.finds)
  match move {
    :dig(_, :bury(slot)) => mouth[..slot] + mouth[slot + 1..] + finds
    :dig(spot, :unearth) => mouth + [@top_card(spot)]
    :wake if @day != :sunday => mouth + finds + @week.finds[Int(@day) + 1]
    else => mouth + finds
  }
}

// Only a raid takes cards from you. It takes the top two, newest first.
spec fn Game.loot_from(self, move: Move) -> [Card] {
  if move != :sleep { return [] }
  pile = @stash.hole(@suspect()).cards
  pile[max(pile.size - 2, 0)..].reversed()
}
