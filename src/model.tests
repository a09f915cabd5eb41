// A slow and exact model of the spec, for small charts. It uses none of the program's code. It
// lists every possible specimen, and tries every two-way question at every point of a key.
import random

// Readings run from 0 to 3, so this is a multiple of every range's width.
const width_multiple = 12

pub data Column { cost: Int, is_feature: Bool, ranges: List<(Int, Int)> }
pub data World { frequencies: List<Int>, columns: List<Column> }

// `weight` is in proportion to how often these readings are met. `chances` has, for each species, a
// number in proportion to how many of its own specimens have them.
pub data Specimen { readings: List<Int>, species: List<Int>, weight: Int, chances: List<Int> }

pub fn random_world(seed: Int) -> World {
  var rng = random.new(seed), frequencies: List<Int> = [rng.between(1, 9)], columns = List<Column>()
  for _ in 0..rng.between(1, 5) { frequencies.push([0, 1, 1, 2, 5, 40][rng.below(6)]) }
  for _ in 0..rng.between(2, 4) {
    is_feature = rng.chance(0.5)
    var ranges = List<(Int, Int)>()
    for _ in frequencies {
      (a, b) = if is_feature { (rng.below(2), rng.below(2)) } else { (rng.below(4), rng.below(4)) }
      ranges.push((min(a, b), max(a, b)))
    }

    columns.push(Column { cost: [0, 1, 1, 2, 3, 7][rng.below(6)], is_feature, ranges })
  }

  World { frequencies, columns }
}

// Species are named S0, S1 and so on, and traits T0, T1. A feature's 0 is yes.
pub fn World.csv(self) -> Text {
  var text = "species,frequency"
  for t in 0..@columns.size { text.add(",T{t}") }
  text.add("\ncost,")
  for column in @columns { text.add(",{column.cost}") }
  for species, frequency in @frequencies {
    text.add("\nS{species},{frequency}")
    for column in @columns {
      (low, high) = column.ranges[species]
      text.add(
        if column.is_feature { ",{["yes", "either", "no"][low + high]}" } else { ",{low}-{high}" }
      )
    }
  }

  text
}

// Returns every specimen that fits some species.
pub fn World.specimens(self) -> List<Specimen> {
  var specimens = List<Specimen>()
  for code in 0..4.pow(@columns.size) {
    readings: List<Int> = List.filled_by(@columns.size, t => code / 4.pow(t) % 4)
    var specimen = Specimen { readings, species: [], weight: 0, chances: [] }
    for species, frequency in @frequencies {
      var chance = 1, fits = true
      for t, column in @columns {
        (low, high) = column.ranges[species]
        fits = fits and low <= readings[t] <= high
        chance *= width_multiple / (high - low + 1)
      }

      specimen.chances.push(if fits { chance } else { 0 })
      if not fits { continue }
      specimen.species.push(species)
      specimen.weight += frequency * chance
    }

    if not specimen.species.is_empty() { specimens.push(specimen) }
  }

  specimens
}

// The specimens that reach a point of a key, by index, and a bit for each trait that was paid for.
data Point { reached: List<Int>, paid: Int }

fn World.cheapest_from(
  self,
  specimens: [Specimen],
  point: Point,
  edit known: Map<Point, Int>,
) -> Int {
  if known.get(point) is some(total) { return total }

  candidates = Set.of(point.reached.flat_map(at => specimens[at].species)).size
  weight = point.reached.sum(at => specimens[at].weight)
  var can_narrow = false, best = Int.max_value()
  for t, column in @columns {
    for threshold in 0..3 {
      low = point.reached.filter(at => specimens[at].readings[t] <= threshold)
      high = point.reached.filter(at => specimens[at].readings[t] > threshold)
      if low.is_empty() or high.is_empty() { continue }

      var total = if (point.paid & (1 << t)) == 0 { column.cost * weight } else { 0 }
      for reached in [low, high] {
        can_narrow |= Set.of(reached.flat_map(at => specimens[at].species)).size < candidates
        total += @cheapest_from(
          specimens,
          Point { reached, paid: point.paid | (1 << t) },
          edit known,
        )
      }

      best = min(best, total)
    }
  }

  if not can_narrow { best = 0 }
  known[point] = best
  best
}

// Returns the least that a key can cost, summed over the specimens by their weights.
pub fn World.lowest_total(self) -> Int {
  specimens = @specimens()
  var known = Map<Point, Int>()
  @cheapest_from(
    specimens,
    Point { reached: List.filled_by(specimens.size, at => at), paid: 0 },
    edit known,
  )
}

pub fn World.average(self, total: Int) -> F64 {
  F64(total) / F64(@specimens().sum(one => one.weight))
}

pub fn species_among(specimens: [Specimen]) -> Set<Int> {
  Set.of(specimens.flat_map(specimen => specimen.species))
}

// Whether some question about this trait has an answer that would rule out a species.
pub fn can_narrow(specimens: [Specimen], trait_index: Int) -> Bool {
  specimens
    .group_by(specimen => specimen.readings[trait_index])
    .any((_, same_reading) => species_among(same_reading) != species_among(specimens))
}

// In proportion to how many of these specimens are of this species.
pub fn World.weight_of(self, species: Int, specimens: [Specimen]) -> Int {
  @frequencies[species] * specimens.sum(specimen => specimen.chances[species])
}

// Whether these specimens have shares, and one of those is at least this percentage.
pub fn World.is_sure(self, specimens: [Specimen], percent: Int) -> Bool {
  total = specimens.sum(specimen => specimen.weight)
  total > 0 and species_among(specimens)
    .any(species => { 100 * @weight_of(species, specimens) >= percent * total })
}

// `paid` has a bit for each trait. It tries every question that can narrow the candidates, out of
// those that the key may ask next.
fn World.cheapest_sure_from(
  self,
  percent: Int,
  reached: [Specimen],
  paid: Int,
  edit known: Map<(List<List<Int>>, Int), Int>,
) -> Int {
  point = (reached.map(specimen => specimen.readings), paid)
  if known.get(point) is some(total) { return total }

  useful = List.filled_by(@columns.size, t => t).filter(t => can_narrow(reached, t))
  unfinished = useful.filter(t => (paid & (1 << t)) != 0)
  if unfinished.is_empty() and @is_sure(reached, percent) { return 0 }

  var totals = List<Int>()
  for t in if unfinished.is_empty() { useful } else { unfinished } {
    price = if unfinished.is_empty() {
      @columns[t].cost * reached.sum(one => one.weight)
    } else {
      0
    }

    for threshold in 0..3 {
      low = reached.filter(specimen => specimen.readings[t] <= threshold)
      high = reached.filter(specimen => specimen.readings[t] > threshold)
      if low.is_empty() or high.is_empty() or species_among(low) == species_among(high) { continue }
      totals.push(
        price
          + @cheapest_sure_from(percent, low, paid | (1 << t), edit known)
          + @cheapest_sure_from(percent, high, paid | (1 << t), edit known)
      )
    }
  }

  expect totals.is_empty() == useful.is_empty()
  known[point] = totals.min() else 0
  known[point]
}

// The same as `lowest_total`, for a key that stops when it's this sure.
pub fn World.lowest_sure_total(self, percent: Int) -> Int {
  var known = Map<(List<List<Int>>, Int), Int>()
  @cheapest_sure_from(percent, @specimens(), 0, edit known)
}

// Half of these are shares that small charts often meet exactly.
pub fn random_sureness(seed: Int) -> Int {
  var rng = random.new(seed + (1 << 33))
  if rng.chance(0.5) { rng.between(51, 99) } else { [60, 75, 80, 90][rng.below(4)] }
}
