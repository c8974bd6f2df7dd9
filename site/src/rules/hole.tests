test "cards leave in the reverse of the order they entered" (finds: List<Card>) {
  entered = finds[..min(finds.size, depth)]
  var hole = Hole(), left = List<Card>()
  for card in entered { hole.bury(card) }
  expect hole.is_full() == (finds.size >= 7)
  while not hole.is_empty() { left.push(hole.unearth()) }
  expect left == entered.reversed()
}
