import random
import ./chart { Range, Trait }
import ./chart_file
import ./model
import ./samples {
  ample_work, chart_with_copies, chart_with_hybrids, cheapest_for, larger_chart, misleading_chart,
}

// Adds traits that are the same for every species. They change no key, but with 20 the search uses
// budgets throughout, and with 70 the traits have no bits.
fn padded(take chart: Chart, seed: Int, count: Size) -> Chart {
  var rng = random.new(seed), traits = chart.traits
  ranges = chart.species.map(_ => Range { low: 0, high: 1 })
  traits.grow_by(count, Trait { name: "same", cost: 0.0, kind: :feature, ranges })
  rng.shuffle(edit traits)
  Chart { species: chart.species, traits }
}

test "the lowest cost is the lowest of all two-way keys that stop in that way" (seed: u32) {
  (world, sureness) = (model.random_world(seed), model.random_sureness(seed))
  chart = padded(chart_file.parse(world.csv()), seed, each(0, 20, 70))
  lowest = world.average(world.lowest_sure_total(sureness))
  expect (cheapest_for(chart, sureness).expected_cost - lowest).abs() <= lowest * 1e-12
}

// The search without any bounds, which tries every trait in every state. It has the full key's
// shares and outcomes, and not those of the search that it checks.
pub fn plain_cost(survey: Survey, sureness: Int, state: State, edit known: Map<State, F64>) -> F64 {
  if known.get(state) is some(cost) { return cost }
  shares = survey.odds.shares(state)
  if shares.any(share => share >= F64(sureness) / 100.0 * (1.0 - 1e-12)) { return 0.0 }

  var costs = List<F64>()
  for t, price in survey.costs {
    if not survey.odds.is_open(state, t) { continue }
    var cost = price
    for outcome in survey.odds.outcomes(state, shares, t) {
      cost += outcome.chance * plain_cost(survey, sureness, outcome.state, edit known)
    }

    costs.push(cost)
  }

  known[state] = costs.min_by(cost => cost) else 0.0
  known[state]
}

// Compares the search and its bound with the plain one, in each state that isn't sure.
fn check_states(chart: Chart, sureness: Sureness) {
  survey = Survey(chart)
  var search = SureSearch { survey, sureness }
  var work = ample_work(), plain = Map<State, F64>()
  start = survey.odds.state_at(Position.start(chart))
  if not survey.odds.is_ever_met(start) { return }
  _ = plain_cost(survey, sureness, start, edit plain)
  for state in plain.keys().reversed() {
    lowest = plain[state]
    expect state_table.first_estimate(survey, sureness, state, edit work).cost
      <= lowest * (1.0 + 1e-13)
    expect (search.solve(state, none, edit work).cost - lowest).abs() <= lowest * 1e-11
  }
}

test "no bound is too high, and the search agrees with a plain one in every state" (seed: u32) {
  count = [0, 20, 70][seed % 3]
  check_states(padded(larger_chart(seed), seed, count), model.random_sureness(seed))
}

test "no bound is too high with hybrids, and the search agrees in every state" (seed: u32) {
  count = [0, 20, 70][seed % 3]
  check_states(padded(chart_with_hybrids(seed), seed, count), model.random_sureness(seed))
}

test "traits of one shape are still observed in the cheapest order" (seed: u32) {
  check_states(chart_with_copies(seed, 2), model.random_sureness(seed))
}

test "it agrees with a plain search when a path may observe over twelve traits" {
  set_time_limit(120s)
  (seed, sureness) = each((0, 70), (1, 95))
  check_states(misleading_chart(seed, vague_count: 12), sureness)
}

test "the last trait that has a bit, and the first that hasn't, are each paid for once" {
  var chart = chart_file.parse("species,frequency,x,y\ncost,,1,2\nA,1,0-2,0-2\nB,1,1-3,1-3")
  useful = copy chart.traits
  chart.traits.clear()
  chart = padded(chart, 0, state_table.most_bits - each(1, 2))
  chart.traits.extend(useful)
  expect cheapest_for(chart, 90).expected_cost.to_fixed(6) == "2.333333"
}

test "the search gives back the memory that it holds" (seed: u32) {
  var work = ample_work()
  before = work.mark()
  _ = cheapest_key(larger_chart(seed), model.random_sureness(seed), edit work)
  expect work.mark() == before
}
