// The things that a dog finds.
import ./week { Day }

pub const cards_per_kind = 7

pub type Kind = sock | bone | ball

// A tag names the day on which your person wants the card back. No two tags in a week name the same
// day, so a tag also tells its card from the others of its kind.
pub data Card { kind: Kind, is_golden: Bool = false, tag: Day? = none }

pub fn Card.label(self) -> Text {
  if @is_golden { "golden {@kind.name}" } else { @kind.name }
}

// One card of each kind is golden.
pub fn full_deck() -> List<Card> {
  Kind.all.flat_map(kind => List.filled_by(cards_per_kind, i => Card { kind, is_golden: i == 0 }))
}

expect full_deck().size == 21

expect full_deck().filter(card => card.is_golden).map(card => card.label())
  == ["golden sock", "golden bone", "golden ball"]
