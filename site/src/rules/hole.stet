// A hole gives its cards back in exactly the reverse of the order they entered. No other file can
// write its cards, so `bury` and `unearth` are the only ways in and out.
import ./cards { Card }

pub const depth = 7

pub type PileSize = Int where 0 <= it <= depth

// The oldest card comes first, and the top one last.
pub type Hole { pub readonly cards: List<Card> }
  claim @cards.size <= depth

pub fn Hole.new() -> Hole { Hole { cards: [] } }

pub fn Hole.is_empty(self) -> Bool { @cards.is_empty() }

pub fn Hole.is_full(self) -> Bool { @cards.size == depth }

pub fn Hole.bury(edit self, card: Card) {
  require not @is_full()
  claim @cards == old @cards + [card]

  @cards.push(card)
}

pub fn Hole.unearth(edit self) -> Card {
  require not @is_empty()
  claim old @cards == @cards + [result]

  @cards.pop() else panic("the hole isn't empty")
}

// Unearthing exactly undoes burying. So however the two are mixed, what comes out is the newest
// card that hasn't left yet.
pub proof fn last_in_first_out(before: Hole, card: Card) {
  require not before.is_full()
  claim bury_then_unearth(before, card) == (before, card)
}

fn bury_then_unearth(take hole: Hole, card: Card) -> (Hole, Card) {
  hole.bury(card)
  top = hole.unearth()
  (hole, top)
}
