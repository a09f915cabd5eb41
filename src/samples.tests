// Charts, and the work to solve them, for the tests of several modules.
import random
import ./chart { Chart, Range, Reading, Species, Trait, max_species, no, yes }
import ./ending
import ./estimate { Cheapest }
import ./key { Couplet, Lead }
import ./position { Question }
import ./search
import ./sure { Sureness }
import ./sure_search
import ./work { Work }

// Makes a chart from each trait's ranges.
pub fn chart_of(columns: [List<(Reading, Reading)>]) -> Chart {
  Chart {
    species: columns[0].map(_ => Species { name: "species", frequency: 1.0 }),
    traits: columns.map(column => Trait {
      name: "length",
      cost: 1.0,
      kind: :measurement(0),
      ranges: column.map(((low, high)) => Range { low, high }),
    }),
  }
}

// Every trait overlaps for every species, and seldom rules one out, so a path may observe them all.
// Readings are from 0 to 5.
pub fn vague_chart(seed: Int, species_count: Size, trait_count: Size) -> Chart {
  var rng = random.new(seed), columns = List<List<(Reading, Reading)>>()
  while columns.size < trait_count {
    ranges: List<(Reading, Reading)> =
      List.filled_by(species_count, _ => (rng.below(2), 5 - rng.below(2)))
    if ranges.any(range => range != ranges[0]) { columns.push(ranges) }
  }

  var chart = chart_of(columns)
  for edit species in chart.species { species.frequency = F64(rng.between(1, 9)) }
  for edit column in chart.traits { column.cost = F64(rng.between(2, 5)) }
  chart
}

// Four species with this many vague traits, and two dear ones that together part them all. A bound
// counts only one of those two, so the vague traits look like the better start even when they
// aren't.
pub fn misleading_chart(seed: Int, vague_count: Size) -> Chart {
  var rng = random.new(seed), chart = vague_chart(seed, 4, vague_count)
  var dear = chart_of([[(0, 2), (0, 2), (3, 5), (3, 5)], [(0, 2), (3, 5), (0, 2), (3, 5)]])
  for edit column in dear.traits { column.cost = F64(rng.between(6, 12)) }
  chart.traits.extend(dear.traits)
  rng.shuffle(edit chart.traits)
  chart
}

// A chart that's too large for the model, with frequencies and costs of very different sizes.
pub fn larger_chart(seed: Int) -> Chart {
  var rng = random.new(seed), species = List<Species>(), traits = List<Trait>()
  amounts = [1.0, 1.0, 1.0, 2.0, 3.5, 0.0, 1e-9, 1e12][..rng.between(1, 8)]
  for _ in 0..rng.between(2, max_species) {
    species.push(Species { name: "species", frequency: amounts[rng.below(amounts.size)] })
  }

  for _ in 0..rng.between(4, 7) {
    (spread, width) = [(2, 1), (2, 1), (2, 2), (30, 8), (30, 40)][rng.below(5)]
    ranges = species.map(_ => {
      low = rng.below(spread)
      Range { low, high: low + rng.below(width) }
    })

    cost = amounts[rng.below(amounts.size)]
    traits.push(Trait { name: "trait", cost, kind: :measurement(0), ranges })
  }

  Chart { species, traits }
}

// Two to four species and three shapes of trait, each of which is there this many times. A copy may
// have another cost, start at another reading or run the other way, as when yes and no are swapped.
pub fn chart_with_copies(seed: Int, copies: Int) -> Chart {
  var rng = random.new(seed), traits = List<Trait>()
  species = List.filled_by(rng.between(2, 4), _ => {
    Species { name: "species", frequency: [1.0, 1.0, 2.0, 9.0][rng.below(4)] }
  })

  for _ in 0..3 {
    (spread, width) = [(1, 2), (1, 2), (2, 2), (3, 6)][rng.below(4)]
    ends = species.map(_ => {
      low = rng.below(spread)
      (low, low + rng.below(width))
    })

    for _ in 0..copies {
      (origin, is_mirrored) = (rng.between(-50, 50), rng.chance(0.5))
      ranges = ends.map(((low, high)) => if is_mirrored {
        Range { low: origin - high, high: origin - low }
      } else {
        Range { low: origin + low, high: origin + high }
      })

      cost = [1.0, 1.0, 1.0, 1.25, 3.0][rng.below(5)]
      traits.push(Trait { name: "trait", cost, kind: :measurement(0), ranges })
    }
  }

  rng.shuffle(edit traits)
  Chart { species, traits }
}

// Up to seven species with features of only a few costs, so that many paths meet. Some species are
// hybrids of two others, and in half of the charts any species may vary.
pub fn chart_with_hybrids(seed: Int) -> Chart {
  var rng = random.new(seed), traits = List<Trait>()
  (pure, variability) = (rng.between(2, 5), [0.0, 0.3][rng.below(2)])
  parents = List.filled_by(rng.between(1, 2), _ => (rng.below(pure), rng.below(pure)))
  for _ in 0..rng.between(6, 10) {
    var ranges = List.filled_by(pure, _ => {
      reading = rng.between(yes, no)
      if rng.chance(variability) {
        Range { low: yes, high: no }
      } else {
        Range { low: reading, high: reading }
      }
    })

    for (one, other) in parents {
      ranges.push(Range {
        low: min(ranges[one].low, ranges[other].low),
        high: max(ranges[one].high, ranges[other].high),
      })
    }

    cost = [1.0, 1.0, 1.0, 2.0, 7.0][rng.below(5)]
    traits.push(Trait { name: "trait", cost, kind: :feature, ranges })
  }

  species = List.filled_by(pure + parents.size, at => {
    frequency = [1.0, 1.0, 2.0, 3.0, 40.0, 0.0][rng.below(if at == 0 { 5 } else { 6 })]
    Species { name: "species", frequency }
  })

  Chart { species, traits }
}

pub fn ask(trait_index: Size, threshold: u8, at_most: Lead, above: Lead) -> Couplet {
  Couplet { question: Question { trait_index, threshold }, at_most, above }
}

pub fn ends_at(listed: [Size]) -> Lead { :ending(ending.without_shares(listed)) }

pub fn ample_work() -> Work { Work(1_000_000) }

pub fn cheapest_for(chart: Chart, sureness: Sureness? = none) -> Cheapest {
  var work = ample_work()
  match sureness {
    none => search.cheapest_key(chart, edit work)
    some(percent) => sure_search.cheapest_key(chart, percent, edit work)
  }
}
