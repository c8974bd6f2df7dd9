test "a week deals the whole deck, three cards a day" (seed: Int) {
  week = deal(seed)
  dealt = week.finds.flat_map(finds => finds)
  expect week.finds.all(finds => finds.size == 3)
  for card in full_deck() {
    expect dealt.count(other => other == card) == if card.is_golden { 1 } else { 6 }
  }
}

test "the neighbor visits every gap every day" (seed: Int) {
  expect deal(seed).patrols.all(patrol => Gap.all.all(gap => patrol.has(gap)))
}

expect deal(1) != deal(2)

test "a week's yard is one of the layouts" (seed: Int) {
  expect layouts.any(layout => deal(seed).yard.props.map(prop => prop.x) == layout)
}

fn tags_in(seed: Int) -> List<Day> {
  deal(seed).with_tags(seed).tagged_by(:sunday).filter_map(card => card.tag)
}

test "a yard's number picks its tags" {
  expect tags_in(7) == [:wednesday, :sunday, :friday, :saturday]
  expect deal(7).with_tags(7).tagged_by(:sunday).map(card => card.label())
    == ["bone", "sock", "sock", "golden bone"]
  expect tags_in(0) == [:wednesday, :thursday, :friday, :saturday]
  expect tags_in(each(15, -1, Int.max_value())) == [:sunday, :thursday, :friday, :saturday]
}

// This follows README.md's words, and the loops give the schedules in their sorted order.
fn allowed_schedules() -> List<List<Day>> {
  var allowed = List<List<Day>>()
  for monday in Day.all[2..] {
    for tuesday in Day.all[3..] {
      for wednesday in Day.all[4..] {
        for thursday in Day.all[5..] {
          tags: List<Day> = [monday, tuesday, wednesday, thursday]
          if Set.of(tags).size == 4 { allowed.push(tags) }
        }
      }
    }
  }

  allowed
}

test "the yards go through every allowed schedule in order, below zero too" {
  expect List.filled_by(32, i => tags_in(i - 16)) == allowed_schedules() + allowed_schedules()
}

test "only a fetch week has tags, and only on the first finds of its first four days" (seed: Int) {
  expect deal(seed).tagged_by(:sunday) == []
  week = deal(seed).with_tags(seed)
  for day in Day.all {
    expect week.tagged_by(day) == week.finds[..min(Int(day) + 1, 4)].map(finds => finds[0])
  }
}
