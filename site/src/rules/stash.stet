// Where every card really is. A card goes from the day's finds to your mouth, and then to a hole.
import ./cards { Card }
import ./hole { Hole }
import ./scoring { points_in }
import ./yard { Spot }

// This goes for both dogs.
pub const mouth_size = 2

pub type Stash {
  pub readonly finds: List<Card> = [],
  pub readonly mouth: List<Card> = [],
  pub readonly holes: [Hole; 5] = [Hole(); 5],
  pub readonly stolen: List<Card> = [],
  pub readonly tidied: List<Card> = [],
}
  claim @mouth.size <= mouth_size
  // A find waits only while there's no room for it.
  claim @finds.is_empty() or @mouth.size == mouth_size

pub fn Stash.new() -> Stash { Stash {} }

pub fn Stash.hole(self, spot: Spot) -> read Hole { @holes[Int(spot)] }

pub fn Stash.has_room(self) -> Bool { @mouth.size < mouth_size }

pub fn Stash.points(self) -> Int {
  // Every hole counts once, and nothing else does.
  claim result == Spot.all.sum(spot => points_in(@hole(spot).cards))

  @holes.sum(hole => points_in(hole.cards))
}

// How many cards like this one there are, anywhere.
pub spec fn Stash.copies(self, card: Card) -> Int {
  copies_in(@finds, card)
    + copies_in(@mouth, card)
    + copies_in(@stolen, card)
    + copies_in(@tidied, card)
    + @holes.sum(hole => copies_in(hole.cards, card))
}

pub spec fn copies_in(cards: [Card], card: Card) -> Int { cards.count(other => other == card) }

pub fn Stash.add_finds(edit self, finds: [Card]) {
  claim @mouth + @finds == old @mouth + old @finds + finds

  @finds.extend(finds)
  pick_up(edit @mouth, edit @finds)
  pick_up(edit @mouth, edit @finds)
}

fn pick_up(edit mouth: List<Card>, edit finds: List<Card>) {
  if mouth.size < mouth_size and not finds.is_empty() { mouth.push(finds.remove(0)) }
}

// The humans take whatever is still lying on the lawn.
pub fn Stash.tidy(edit self) {
  @tidied.extend(@finds)
  @finds.clear()
}

pub fn Stash.bury(edit self, slot: Int, spot: Spot) -> Card {
  require 0 <= slot < @mouth.size and not @hole(spot).is_full()

  card = @mouth.remove(slot)
  @holes[Int(spot)].bury(card)
  pick_up(edit @mouth, edit @finds)
  card
}

pub fn Stash.unearth(edit self, spot: Spot) -> Card {
  require @has_room() and not @hole(spot).is_empty()

  card = @holes[Int(spot)].unearth()
  @mouth.push(card)
  card
}

pub fn Stash.carry(edit self, from: Spot, to: Spot) -> Card {
  require not @hole(from).is_empty() and not @hole(to).is_full()

  card = @holes[Int(from)].unearth()
  @holes[Int(to)].bury(card)
  card
}

// The neighbor takes a mouthful from the top. It's returned in the order that he took it.
pub fn Stash.steal(edit self, spot: Spot) -> List<Card> {
  claim result.size == min(2, old @hole(spot).cards.size)
  claim old @hole(spot).cards == @hole(spot).cards + result.reversed()

  var loot = List<Card>()
  edit hole = @holes[Int(spot)]
  for _ in 0..mouth_size {
    if not hole.is_empty() { loot.push(hole.unearth()) }
  }

  @stolen.extend(loot)
  loot
}
