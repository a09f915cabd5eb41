// Makes a chart from each trait's ranges.
fn chart_of(columns: [List<(Reading, Reading)>]) -> Chart {
  Chart {
    species: columns[0].map(_ => Species { name: "species", frequency: 1.0 }),
    traits: columns.map(column => Trait {
      name: "length",
      cost: 1.0,
      kind: :measurement(0),
      ranges: column.map(((low, high)) => Range { low, high }),
    }),
  }
}

test "ranges that only touch still make lookalikes" {
  expect chart_of([[(1, 5), (5, 9), (10, 12)]]).lookalikes() == [Pair { first: 0, second: 1 }]
}

test "one trait that separates a pair is enough" {
  expect chart_of([[(1, 5), (1, 5)], [(yes, yes), (no, no)]]).lookalikes().is_empty()
}

test "two lookalikes of one species needn't look like each other" {
  expect chart_of([[(yes, yes), (yes, no), (no, no)]]).lookalikes()
    == [Pair { first: 0, second: 1 }, Pair { first: 1, second: 2 }]
}
