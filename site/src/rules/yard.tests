test "a prop hides the hole that's straight behind it" {
  yard = Yard { props: [Prop { kind: :bush, x: 35 }] }
  hidden = Gap.all.map(gap => Spot.all.filter(spot => not yard.is_in_sight(gap, spot)))
  expect hidden == [[:clover], [:daisy], [:poppy], []]
}

test "every hole is hidden from one or two gaps" {
  layout = layouts[each(0..layouts.size)]
  yard = Yard { props: layout.map(x => Prop { kind: :bush, x }) }
  for spot in Spot.all {
    expect 1 <= Gap.all.count(gap => not yard.is_in_sight(gap, spot)) <= 2
  }
}
