import random
import ./chart { Range, Species, Trait, max_species }
import ./chart_file
import ./model
import ./position { Question }
import ./samples { chart_with_hybrids, cheapest_for, ends_at, misleading_chart, vague_chart }

fn judge_of(chart: Chart) -> Judge {
  Judge {
    chart,
    frequencies: chart.species.map(species => whole(species.frequency)),
    costs: chart.traits.map(column => whole(column.cost)),
  }
}

fn whole(amount: F64) -> Size { amount.to_int(0, 1000) else panic("{amount} is too large") }

fn Judge.average(self, total: i128) -> F64 { F64(total) / F64(@total_weight()) }

test "a key that starts with the dearer trait is found out" {
  judge =
    judge_of(chart_file.parse("species,frequency,wing,gene\ncost,,4,10\nA,1,0-3,yes\nB,1,2-5,no"))
  by_gene = Couplet {
    question: Question { trait_index: 1, threshold: 0 },
    at_most: ends_at([0]),
    above: ends_at([1]),
  }

  expect judge.average(judge.cost_of(Key { couplets: [by_gene], start: :couplet(0) })) == 10.0
  expect judge.average(judge.lowest_cost()) == 9.0
}

// The proofs take the judge's weights as given, so this checks them against a list of specimens.
test "the judge agrees with the model on small charts" (seed: u32) {
  world = model.random_world(seed)
  judge = judge_of(chart_file.parse(world.csv()))
  expect judge.lowest_cost() * world.specimens().sum(specimen => specimen.weight)
    == judge.total_weight() * world.lowest_total()
}

// How far apart a trait's ranges may start, and how wide they may be.
const shapes = [(2, 4), (3, 6), (4, 6), (2, 2), (5, 2), (2, 1), (2, 1), (6, 1)]

// Half of these have all sixteen species. Half have only traits that overlap a lot, so that a path
// observes many traits and the odds carry over from each to the next. Those are slower to judge, so
// they have fewer traits.
fn random_chart(seed: Int) -> Chart {
  var rng = random.new(seed), species = List<Species>(), traits = List<Trait>()
  for at in 0..min(rng.between(2, 30), max_species) {
    frequency = if at == 0 { 3.0 } else { [0.0, 1.0, 1.0, 2.0, 7.0, 90.0][rng.below(6)] }
    species.push(Species { name: "species", frequency })
  }

  (shape_count, most_traits) = if rng.chance(0.5) { (4, 8) } else { (shapes.size, 12) }
  for _ in 0..rng.between(5, most_traits) {
    (spread, width) = shapes[rng.below(shape_count)]
    ranges = species.map(_ => {
      low = rng.below(spread)
      Range { low, high: min(low + rng.below(width), reading_count - 1) }
    })

    cost = [0.0, 1.0, 1.0, 2.0, 2.0, 3.0, 5.0, 8.0, 40.0][rng.below(9)]
    traits.push(Trait { name: "trait", cost, kind: :measurement(0), ranges })
  }

  Chart { species, traits }
}

fn check_is_cheapest(chart: Chart) {
  judge = judge_of(chart)
  cheapest = cheapest_for(chart)
  lowest = judge.lowest_cost()
  expect judge.cost_of(cheapest.key) == lowest
  expect (cheapest.expected_cost - judge.average(lowest)).abs() <= judge.average(lowest) * 1e-12
}

test "no key is cheaper than the program's, with up to sixteen species and twelve traits" (
  seed: u32,
) {
  set_time_limit(120s)
  check_is_cheapest(random_chart(seed))
}

test "no key is cheaper than the program's, with hybrids" (seed: u32) {
  set_time_limit(120s)
  check_is_cheapest(chart_with_hybrids(seed))
}

// The judge's time doubles with each trait, so these two draw only a few charts.
test "no key is cheaper than the program's, when over twelve traits look better than the best" {
  set_time_limit(120s)
  check_is_cheapest(misleading_chart(each(0..8), vague_count: 13))
}

// Adding up such a key, a reading at a time, would take the judge days. So this checks its cost
// only.
test "the program's cost is the lowest, when a path observes over twelve traits" {
  set_time_limit(120s)
  (species_count, trait_count) = each((2, 15), (3, 14))
  judge = judge_of(vague_chart(each(0..4), species_count, trait_count))
  lowest = judge.average(judge.lowest_cost())
  expect (cheapest_for(judge.chart).expected_cost - lowest).abs() <= lowest * 1e-12
}

// The judge only takes small whole numbers, so this carries its verdicts over to others.
test "the lowest cost doesn't depend on the units" (seed: u32) {
  chart = random_chart(seed)
  var rng = random.new(seed), scaled = copy chart
  (frequency_unit, cost_unit) =
    ([1e-200, 0.1, 1e15][rng.below(3)], [1e-200, 0.1, 1e15][rng.below(3)])
  for edit species in scaled.species { species.frequency *= frequency_unit }
  for edit column in scaled.traits {
    column.cost *= cost_unit
    steps = [1, 10, 977, 300_000_000_000_000_000][rng.below(4)]
    column.ranges = column.ranges.map(range => Range {
      low: (range.low - 3) * steps,
      high: (range.high - 2) * steps - 1,
    })
  }

  expected = cheapest_for(chart).expected_cost * cost_unit
  expect (cheapest_for(scaled).expected_cost - expected).abs() <= expected * 1e-11
}
