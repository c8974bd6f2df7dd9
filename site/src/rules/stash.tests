import ./helpers { ball, bone, sock }

fn three_finds() -> Stash {
  var stash = Stash()
  stash.add_finds([sock, bone, ball])
  stash
}

test "the third find waits until there's room in your mouth" {
  var stash = three_finds()
  expect stash.mouth == [sock, bone] and stash.finds == [ball]
  expect stash.bury(1, :daisy) == bone
  expect stash.mouth == [sock, ball] and stash.finds == []
}

test "the humans tidy the lawn, and leave your mouth alone" {
  var stash = three_finds()
  stash.tidy()
  expect stash.mouth == [sock, bone] and stash.finds == [] and stash.tidied == [ball]
}

test "a thief gets the newest two cards, newest first" {
  var stash = three_finds()
  for _ in 0..3 { _ = stash.bury(0, :iris) }
  expect stash.steal(:iris) == [ball, bone]
  expect stash.steal(:iris) == [sock]
  expect stash.steal(:iris) == []
}

test "carrying a pile to another hole turns it over" {
  var stash = three_finds()
  for _ in 0..3 { _ = stash.bury(0, :iris) }
  for _ in 0..3 { _ = stash.carry(:iris, :poppy) }
  expect stash.hole(:poppy).cards == [ball, bone, sock]
  expect stash.unearth(:poppy) == sock
  expect stash.mouth == [sock]
}
