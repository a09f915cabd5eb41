// What the naturalist knows: the species, their traits, and which specimens fit each species.

pub const max_species = 16

// What a specimen shows for one trait. For a measurement it's a whole number of the trait's steps,
// so 6.25 is 625 if the trait has two decimal places. For a feature it's `yes` or `no`.
pub type Reading = Int where -1_000_000_000_000_000_000 < it < 1_000_000_000_000_000_000

pub const yes: Reading = 0
pub const no: Reading = 1

// The readings from low to high, including both.
pub data Range { low: Reading, high: Reading } where low <= high

pub fn Range.has(self, reading: Int) -> Bool { @low <= reading <= @high }

pub fn Range.width(self) -> Int { @high - @low + 1 }

pub fn Range.overlaps(self, other: Range) -> Bool { @low <= other.high and other.low <= @high }

// A frequency or a cost. The limit keeps their sums finite.
pub type Amount = F64 where 0.0 <= it <= 1e18

pub data Species { name: Text, frequency: Amount }

pub type Kind = feature | measurement(places: Size)

// `ranges` has one range for each species, in the chart's order.
pub data Trait { name: Text, cost: Amount, kind: Kind, ranges: List<Range> }
  where kind is not :feature or every range in ranges { yes <= range.low and range.high <= no }

pub data Chart { species: List<Species>, traits: List<Trait> }
  where 1 <= species.size <= max_species,
    every column in traits { column.ranges.size == species.size }

// Whether a specimen, which has a reading for each trait, could belong to this species.
pub spec fn Chart.fits(self, specimen: [Int], species: Int) -> Bool {
  0 <= species < @species.size and specimen.size == @traits.size and every t in 0..@traits.size {
    @traits[t].ranges[species].low <= specimen[t] <= @traits[t].ranges[species].high
  }
}

pub spec fn Chart.is_valid(self, specimen: [Int]) -> Bool {
  any species in 0..@species.size { @fits(specimen, species) }
}

pub spec fn Chart.names_all(self, specimen: [Int], listed: [Size]) -> Bool {
  every species: Size {
    if @fits(specimen, species) { listed.has(species) }
  }
}

// Whether the list has every species that fits the specimen, and no other.
pub spec fn Chart.names_exactly(self, specimen: [Int], listed: [Size]) -> Bool {
  every species: Size { listed.has(species) == @fits(specimen, species) }
}

// Whether one specimen could belong to either species.
pub spec fn Chart.can_confuse(self, first: Int, second: Int) -> Bool {
  any specimen: List<Int> { @fits(specimen, first) and @fits(specimen, second) }
}

fn Chart.overlap_in_every_trait(self, first: Size, second: Size) -> Bool {
  require first < @species.size and second < @species.size
  claim result == @can_confuse(first, second)

  // If the ranges all overlap, this specimen fits both.
  spec between =
    @traits.map(column => Int(max(column.ranges[first].low, column.ranges[second].low)))
  prove if @traits.all(column => column.ranges[first].overlaps(column.ranges[second])) {
    @fits(between, first) and @fits(between, second)
  }

  @traits.all(column => column.ranges[first].overlaps(column.ranges[second]))
}

pub data Pair { first: Size, second: Size }

pub fn Chart.are_twins(self, pair: Pair) -> Bool {
  require pair.first < @species.size and pair.second < @species.size

  // No specimen of either species can be told from the other.
  claim result
    == every specimen: List<Int> { @fits(specimen, pair.first) == @fits(specimen, pair.second) }

  // Any difference shows in the smallest or the largest specimen of one of them.
  prove @fits(@smallest(pair.first), pair.first) and @fits(@largest(pair.first), pair.first)
  prove @fits(@smallest(pair.second), pair.second) and @fits(@largest(pair.second), pair.second)

  @traits.all(column => column.ranges[pair.first] == column.ranges[pair.second])
}

spec fn Chart.smallest(self, species: Size) -> [Int] {
  require species < @species.size

  @traits.map(column => Int(column.ranges[species].low))
}

spec fn Chart.largest(self, species: Size) -> [Int] {
  require species < @species.size

  @traits.map(column => Int(column.ranges[species].high))
}

// Returns the pairs of species that no trait reliably separates.
pub fn Chart.lookalikes(self) -> List<Pair> {
  // A pair is listed exactly when one specimen could fit both species.
  claim every pair: Pair {
    result.has(pair) == (pair.first < pair.second and @can_confuse(pair.first, pair.second))
  }

  var pairs = List<Pair>()
  for first in 0..@species.size {
    invariant every pair: Pair {
      pairs.has(pair)
        == (pair.first < first
          and pair.first < pair.second
          and @can_confuse(pair.first, pair.second))
    }

    spec earlier = pairs
    for second in first + 1..@species.size {
      invariant every pair: Pair {
        pairs.has(pair)
          == (earlier.has(pair)
            or (pair.first == first
              and first < pair.second < second
              and @can_confuse(first, pair.second)))
      }

      if @overlap_in_every_trait(first, second) { pairs.push(Pair { first, second }) }
    }
  }

  pairs
}
