// All of a week's luck is dealt at the start, from a seed. Nothing after that is random.
import random
import ./cards { Card, full_deck, match_up }
import ./yard { Gap, Prop, PropKind, Spot, Yard, layouts }

pub const finds_per_day = 3

pub table Day | label: Str {
  monday      | "Monday"
  tuesday     | "Tuesday"
  wednesday   | "Wednesday"
  thursday    | "Thursday"
  friday      | "Friday"
  saturday    | "Saturday"
  sunday      | "Sunday"
}

// There's time for one dig in each of these.
pub table Hour | label: Str {
  dawn         | "Dawn"
  morning      | "Morning"
  afternoon    | "Afternoon"
  dusk         | "Dusk"
}

pub fn Day.short_label(self) -> Text { @label.first_bytes(3) }

pub fn Day.next(self) -> Day? { Day.all.get(Int(self) + 1) }

pub fn Hour.next(self) -> Hour? { Hour.all.get(Int(self) + 1) }

// Each day has a patrol, which is the gap that the neighbor peeks through at each hour.
pub data Week { yard: Yard, finds: [List<Card>; 7], patrols: [[Gap; 4]; 7] }

pub fn deal(seed: Int) -> Week {
  claim every finds in result.finds { finds.size == 3 and finds.all(card => card.tag is none) }

  var rng = random.new(seed), deck = full_deck()
  rng.shuffle(edit deck)
  var week = Week { yard: deal_yard(edit rng), finds: [List<Card>(); 7], patrols: [Gap.all; 7] }
  for day in 0..Day.all.size {
    week.finds[day].extend(deck[day * finds_per_day..(day + 1) * finds_per_day])
    rng.shuffle(edit week.patrols[day])
  }

  week
}

fn deal_yard(edit rng: random.Rng) -> Yard {
  layout = layouts[rng.below(layouts.size)]
  kinds = rng.sample(PropKind.all, layout.size)
  Yard { props: List.filled_by(layout.size, i => Prop { kind: kinds[i], x: layout[i] }) }
}

pub fn Week.gap_at(self, day: Day, hour: Hour) -> Gap { @patrols[Int(day)][Int(hour)] }

pub fn Week.is_watched_at(self, day: Day, hour: Hour, spot: Spot) -> Bool {
  @yard.is_in_sight(@gap_at(day, hour), spot)
}

// The days that are named by the tags on the first finds of Monday to Thursday.
const schedules: [[Day; 4]; 16] = [
  [:wednesday, :thursday, :friday, :saturday],
  [:wednesday, :thursday, :friday, :sunday],
  [:wednesday, :thursday, :saturday, :sunday],
  [:wednesday, :thursday, :sunday, :saturday],
  [:wednesday, :friday, :saturday, :sunday],
  [:wednesday, :friday, :sunday, :saturday],
  [:wednesday, :saturday, :friday, :sunday],
  [:wednesday, :sunday, :friday, :saturday],
  [:thursday, :friday, :saturday, :sunday],
  [:thursday, :friday, :sunday, :saturday],
  [:thursday, :saturday, :friday, :sunday],
  [:thursday, :sunday, :friday, :saturday],
  [:friday, :thursday, :saturday, :sunday],
  [:friday, :thursday, :sunday, :saturday],
  [:saturday, :thursday, :friday, :sunday],
  [:sunday, :thursday, :friday, :saturday],
]

fn schedule_for(seed: Int) -> [Day; 4] {
  // Each tag names a different day, at least two days after its find.
  claim every found in 0..4 { Int(result[found]) >= found + 2 }
  claim every found in 0..4 {
    every earlier in 0..found { result[earlier] != result[found] }
  }

  schedules[seed.floor_mod(schedules.size)]
}

// Makes a fetch week of a plain one. It draws no random numbers, so the luck is the same in both.
pub fn Week.with_tags(take self, seed: Int) -> Week {
  require @finds.all(finds => not finds.is_empty())
  claim never panics
  claim result.yard == (old self).yard and result.patrols == (old self).patrols
  claim every day in 0..7 { match_up(result.finds[day], (old self).finds[day]) }
  claim every day in 0..7 {
    every i, card in result.finds[day] {
      card.tag
        == if day < 4 and i == 0 {
          some(schedule_for(seed)[day])
        } else {
          (old self).finds[day][i].tag
        }
    }
  }

  for found, due in schedule_for(seed) { @finds[found][0].tag = due }
  self
}

// The tagged cards that have been found by this day, in the order of their finding.
pub fn Week.tagged_by(self, day: Day) -> List<Card> {
  @finds[..Int(day) + 1].flat_map(finds => finds.filter(card => card.tag is not none))
}

pub fn Week.is_fetch(self) -> Bool { not @tagged_by(:sunday).is_empty() }

pub fn Week.wanted_on(self, day: Day) -> Card? {
  @tagged_by(day).first_where(card => card.tag == day)
}
