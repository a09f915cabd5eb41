import ./chart_file
import ./model

// Returns the name of the first trait to observe, and the expected cost.
fn plan(text: Str) -> Text {
  chart = chart_file.parse(text)
  Cheapest { key, expected_cost } = cheapest_key(chart)
  first = key.couplets.last() else panic("the key asks something")
  "{chart.traits[first.question.trait_index].name} {expected_cost.to_fixed(3)}"
}

test "a common species is split off first, even by a lopsided question" {
  rest = "B,1,yes,no\nC,1,no,no\nD,1,either,no"
  expect plan("species,frequency,even,lone\ncost,,1,1\nA,97,yes,yes\n{rest}") == "lone 1.030"
}

test "a cheap trait that may not settle it comes first only if it pays on average" {
  rows = "A,1,1-10,yes\nB,1,6-15,no"
  expect plan("species,frequency,wing,gene\ncost,,4,10\n{rows}") == "wing 9.000"
  expect plan("species,frequency,wing,gene\ncost,,6,10\n{rows}") == "gene 10.000"
}

test "a measurement is paid for once, however many questions use it" {
  expect plan("species,frequency,wing,crest\ncost,,3,2.5\nA,1,1,yes\nB,1,2,no\nC,1,3,no\nD,1,4,no")
    == "wing 3.000"
}

test "the lowest cost is the lowest of all two-way keys" (seed: u32) {
  world = model.random_world(seed)
  chart = chart_file.parse(world.csv())
  lowest = world.average(world.lowest_total())
  expect (cheapest_key(chart).expected_cost - lowest).abs() <= lowest * 1e-12
}
