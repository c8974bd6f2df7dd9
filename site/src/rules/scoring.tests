import ./helpers { ball, bone, golden_sock, sock }

expect [0, 1, 2, 3, 4, 5, 6, 7].map(size => points_in(List.filled(size, bone)))
  == [0, 0, 0, 6, 10, 15, 21, 28]

test "a stray card splits a set" { expect points_in([sock, sock, ball, sock, sock]) == 0 }

test "a hole can hold two sets, and a golden card doubles only its own" {
  pile = [ball, sock, golden_sock, sock, bone, bone, bone]
  expect sets_in(pile) == [
    Run { kind: :sock, start: 1, size: 3, has_golden: true },
    Run { kind: :bone, start: 4, size: 3, has_golden: false },
  ]
  expect points_in(pile) == 18
  expect points_in([golden_sock, bone, sock, sock, sock]) == 6
}

test "covering a pile never costs points" (pile: List<Card>, top: Card) {
  expect points_in(pile + [top]) >= points_in(pile)
}
