// All of a week's luck is dealt at the start, from a seed. Nothing after that is random.
import random
import ./cards { Card, full_deck }
import ./yard { Gap, Prop, PropKind, Yard, layouts }

pub const finds_per_day = 3

pub table Day | label: Str {
  monday      | "Monday"
  tuesday     | "Tuesday"
  wednesday   | "Wednesday"
  thursday    | "Thursday"
  friday      | "Friday"
  saturday    | "Saturday"
  sunday      | "Sunday"
}

// There's time for one dig in each of these.
pub table Hour | label: Str {
  dawn         | "Dawn"
  morning      | "Morning"
  afternoon    | "Afternoon"
  dusk         | "Dusk"
}

pub fn Day.next(self) -> Day? { Day.all.get(Int(self) + 1) }

pub fn Hour.next(self) -> Hour? { Hour.all.get(Int(self) + 1) }

// Each day has a patrol, which is the gap that the neighbor peeks through at each hour.
pub data Week { yard: Yard, finds: [List<Card>; 7], patrols: [[Gap; 4]; 7] }

pub fn deal(seed: Int) -> Week {
  var rng = random.new(seed), deck = full_deck()
  rng.shuffle(edit deck)
  var week = Week { yard: deal_yard(edit rng), finds: [List<Card>(); 7], patrols: [Gap.all; 7] }
  for day in 0..Day.all.size {
    week.finds[day].extend(deck[day * finds_per_day..(day + 1) * finds_per_day])
    rng.shuffle(edit week.patrols[day])
  }

  week
}

fn deal_yard(edit rng: random.Rng) -> Yard {
  layout = layouts[rng.below(layouts.size)]
  kinds = rng.sample(PropKind.all, layout.size)
  Yard { props: List.filled_by(layout.size, i => Prop { kind: kinds[i], x: layout[i] }) }
}

pub fn Week.gap_at(self, day: Day, hour: Hour) -> Gap { @patrols[Int(day)][Int(hour)] }
