// Charts, and the work to solve them, for the tests of several modules.
import random
import ./chart { Chart, Range, Reading, Species, Trait }
import ./ending
import ./key { Couplet, Lead }
import ./position { Question }
import ./search { Cheapest }
import ./sure { Sureness }
import ./work { Work }

// Makes a chart from each trait's ranges.
pub fn chart_of(columns: [List<(Reading, Reading)>]) -> Chart {
  Chart {
    species: columns[0].map(_ => Species { name: "species", frequency: 1.0 }),
    traits: columns.map(column => Trait {
      name: "length",
      cost: 1.0,
      kind: :measurement(0),
      ranges: column.map(((low, high)) => Range { low, high }),
    }),
  }
}

// Every trait overlaps for every species, and seldom rules one out, so a path may observe them all.
// Readings are from 0 to 5.
pub fn vague_chart(seed: Int, species_count: Size, trait_count: Size) -> Chart {
  var rng = random.new(seed), columns = List<List<(Reading, Reading)>>()
  while columns.size < trait_count {
    ranges: List<(Reading, Reading)> =
      List.filled_by(species_count, _ => (rng.below(2), 5 - rng.below(2)))
    if ranges.any(range => range != ranges[0]) { columns.push(ranges) }
  }

  var chart = chart_of(columns)
  for edit species in chart.species { species.frequency = F64(rng.between(1, 9)) }
  for edit column in chart.traits { column.cost = F64(rng.between(2, 5)) }
  chart
}

// Four species with this many vague traits, and two dear ones that together part them all. A bound
// counts only one of those two, so the vague traits look like the better start even when they
// aren't.
pub fn misleading_chart(seed: Int, vague_count: Size) -> Chart {
  var rng = random.new(seed), chart = vague_chart(seed, 4, vague_count)
  var dear = chart_of([[(0, 2), (0, 2), (3, 5), (3, 5)], [(0, 2), (3, 5), (0, 2), (3, 5)]])
  for edit column in dear.traits { column.cost = F64(rng.between(6, 12)) }
  chart.traits.extend(dear.traits)
  rng.shuffle(edit chart.traits)
  chart
}

pub fn ask(trait_index: Size, threshold: u8, at_most: Lead, above: Lead) -> Couplet {
  Couplet { question: Question { trait_index, threshold }, at_most, above }
}

pub fn ends_at(listed: [Size]) -> Lead { :ending(ending.without_shares(listed)) }

pub fn ample_work() -> Work { Work(1_000_000) }

pub fn cheapest_for(chart: Chart, sureness: Sureness? = none) -> Cheapest {
  var work = ample_work()
  search.cheapest_key(chart, sureness, edit work)
}
