import ./samples { chart_of }

test "ranges that only touch still make lookalikes" {
  expect chart_of([[(1, 5), (5, 9), (10, 12)]]).lookalikes() == [Pair { first: 0, second: 1 }]
}

test "one trait that separates a pair is enough" {
  expect chart_of([[(1, 5), (1, 5)], [(yes, yes), (no, no)]]).lookalikes().is_empty()
}

test "two lookalikes of one species needn't look like each other" {
  expect chart_of([[(yes, yes), (yes, no), (no, no)]]).lookalikes()
    == [Pair { first: 0, second: 1 }, Pair { first: 1, second: 2 }]
}
