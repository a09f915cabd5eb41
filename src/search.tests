import random
import ./chart_file
import ./model
import ./odds { Odds }
import ./samples {
  ample_work, chart_with_copies, chart_with_hybrids, cheapest_for, larger_chart, misleading_chart,
  vague_chart,
}

// Returns the name of the first trait to observe, and the expected cost.
fn plan(text: Str) -> Text {
  chart = chart_file.parse(text)
  Cheapest { key, expected_cost } = cheapest_for(chart)
  first = key.couplets.last() else panic("the key asks something")
  "{chart.traits[first.question.trait_index].name} {expected_cost.to_fixed(3)}"
}

test "a common species is split off first, even by a lopsided question" {
  rest = "B,1,yes,no\nC,1,no,no\nD,1,either,no"
  expect plan("species,frequency,even,lone\ncost,,1,1\nA,97,yes,yes\n{rest}") == "lone 1.030"
}

test "a cheap trait that may not settle it comes first only if it pays on average" {
  rows = "A,1,1-10,yes\nB,1,6-15,no"
  expect plan("species,frequency,wing,gene\ncost,,4,10\n{rows}") == "wing 9.000"
  expect plan("species,frequency,wing,gene\ncost,,6,10\n{rows}") == "gene 10.000"
}

test "a measurement is paid for once, however many questions use it" {
  expect plan("species,frequency,wing,crest\ncost,,3,2.5\nA,1,1,yes\nB,1,2,no\nC,1,3,no\nD,1,4,no")
    == "wing 3.000"
}

test "the lowest cost is the lowest of all two-way keys" (seed: u32) {
  world = model.random_world(seed)
  chart = chart_file.parse(world.csv())
  lowest = world.average(world.lowest_total())
  expect (cheapest_for(chart).expected_cost - lowest).abs() <= lowest * 1e-12
}

// The search without any bounds, which tries every trait in every state.
fn plain_cost(chart: Chart, odds: Odds, state: State, edit known: Map<State, F64>) -> F64 {
  if known.get(state) is some(cost) { return cost }
  var costs = List<F64>()
  for t, column in chart.traits {
    if not odds.is_open(state, t) { continue }
    var cost: F64 = column.cost
    for outcome in odds.outcomes(state, odds.shares(state), t) {
      cost += outcome.chance * plain_cost(chart, odds, outcome.state, edit known)
    }

    costs.push(cost)
  }

  lowest = costs.min_by(cost => cost) else 0.0
  known[state] = lowest
  lowest
}

// Compares the search and its bounds with the plain one, in each state from this one on.
fn check_states_from(chart: Chart, first: State) {
  survey = Survey(chart)
  var search = Search(survey), work = ample_work(), plain = Map<State, F64>()
  _ = plain_cost(chart, survey.odds, first, edit plain)
  for state in plain.keys().reversed() {
    lowest = plain[state]
    expect survey.bound.at(survey.odds, state, edit work) <= lowest * (1.0 + 1e-13)
    expect (search.solve(state, none, edit work).cost - lowest).abs() <= lowest * 1e-11
  }
}

test "no bound is too high, and the search agrees with a plain one in every state" (seed: u32) {
  chart = larger_chart(seed)
  check_states_from(chart, Odds(chart).state_at(Position.start(chart)))
}

test "no bound is too high with hybrids, and the search agrees in every state" (seed: u32) {
  chart = chart_with_hybrids(seed)
  check_states_from(chart, Odds(chart).state_at(Position.start(chart)))
}

test "no bound is too high near the end of a path through 70 overlapping traits" (seed: u32) {
  var rng = random.new(seed), order: List<Size> = List.filled_by(70, t => t)
  rng.shuffle(edit order)
  check_states_from(vague_chart(seed, 3, 70), State {
    members: 0b111,
    observed: order[5..].sorted(),
  })
}

// No plain search could finish, so this trusts the search from the second trait on.
test "of 30 overlapping traits, none is a cheaper start than the one that's chosen" {
  set_time_limit(120s)
  var chart = misleading_chart(each(0..8), vague_count: 28)

  // With costs this close, the search is soon done.
  for edit column in chart.traits { column.cost = column.cost.clamp(5.0, 6.0) }
  survey = Survey(chart)
  var search = Search(survey), work = ample_work()
  start = survey.odds.state_at(Position.start(chart))
  chosen = search.solve(start, none, edit work)
  costs = List.filled_by(chart.traits.size, t => {
    outcomes = survey.odds.outcomes(start, survey.odds.shares(start), t)
    chart.traits[t].cost
      + outcomes.sum(next => next.chance * search.solve(next.state, none, edit work).cost)
  })

  expect costs.all(cost => cost >= chosen.cost * (1.0 - 1e-11))
  expect chosen.first_trait is some(t) and costs[t] <= chosen.cost * (1.0 + 1e-11)
}

test "the search gives back the memory that it holds" (seed: u32) {
  chart = larger_chart(seed)
  var work = ample_work()
  before = work.mark()
  _ = cheapest_key(chart, edit work)
  expect work.mark() == before
}

test "equally good traits aren't tried in every order" {
  (names, cells) = (List.filled_by(40, t => ",T{t}").join(""), each(",1", ",0").repeat(40))
  chart = chart_file.parse(
    "species,frequency{names}\ncost,{cells}\nA,1{",yes".repeat(40)}\nB,1{",either".repeat(40)}"
  )

  survey = Survey(chart)
  var search = Search(survey), work = ample_work()
  expect search.solve_at(Position.start(chart), edit work).is_solved
  expect search.estimates.size < 1000
}

test "two species that are each variable in different features are solved quickly" {
  names = List.filled_by(24, t => ",T{t}").join("")
  (fixed, variable) = (",yes,no".repeat(6), ",either".repeat(12))
  chart = chart_file.parse(
    "species,frequency{names}\ncost,{",1".repeat(24)}\nA,1{fixed}{variable}\nB,1{variable}{fixed}"
  )

  survey = Survey(chart)
  var search = Search(survey), work = ample_work()
  expect search.solve_at(Position.start(chart), edit work).is_solved
  expect search.estimates.size < 1000
}

test "the work depends on how many traits of each shape are left, and not on which" (seed: u32) {
  copies = 5
  chart = chart_with_copies(seed, copies)
  survey = Survey(chart)
  var search = Search(survey), work = ample_work()
  _ = search.solve_at(Position.start(chart), edit work)
  for _, states in search.estimates.keys().group_by(((members, _)) => members) {
    expect states.size <= (copies + 1).pow(3)
  }
}

test "traits of one shape are still observed in the cheapest order" (seed: u32) {
  chart = chart_with_copies(seed, 2)
  var odds = Odds(chart), plain = Map<State, F64>()
  lowest = plain_cost(chart, odds, odds.state_at(Position.start(chart)), edit plain)
  expect (cheapest_for(chart).expected_cost - lowest).abs() <= lowest * 1e-11
}
