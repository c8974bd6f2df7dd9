test "a week deals the whole deck, three cards a day" (seed: Int) {
  week = deal(seed)
  dealt = week.finds.flat_map(finds => finds)
  expect week.finds.all(finds => finds.size == 3)
  for card in full_deck() {
    expect dealt.count(other => other == card) == if card.is_golden { 1 } else { 6 }
  }
}

test "the neighbor visits every gap every day" (seed: Int) {
  expect deal(seed).patrols.all(patrol => Gap.all.all(gap => patrol.has(gap)))
}

expect deal(1) != deal(2)

test "a week's yard is one of the layouts" (seed: Int) {
  expect layouts.any(layout => deal(seed).yard.props.map(prop => prop.x) == layout)
}
