// The things that a dog finds.
import ./week { Day }

pub const cards_per_kind = 7

pub type Kind = sock | bone | ball

// A tag names the day on which your person wants the card back. No two tags in a week name the same
// day, so a tag also tells its card from the others of its kind.
pub data Card { kind: Kind, is_golden: Bool = false, tag: Day? = none }

pub fn Card.label(self) -> Text {
  if @is_golden { "golden {@kind.name}" } else { @kind.name }
}

// These are the same cards in the same order, whatever tags they wear.
pub spec fn match_up(a: [Card], b: [Card]) -> Bool {
  a.size == b.size
    and every i in 0..a.size { a[i].kind == b[i].kind and a[i].is_golden == b[i].is_golden }
}

// One card of each kind is golden.
pub fn full_deck() -> List<Card> {
  Kind.all.flat_map(kind => List.filled_by(cards_per_kind, i => Card { kind, is_golden: i == 0 }))
}

expect full_deck().size == 21

expect full_deck().filter(card => card.is_golden).map(card => card.label())
  == ["golden sock", "golden bone", "golden ball"]
