// Says in exact arithmetic what a key costs, and works out a cost that no key can beat. Tests use
// it to show that the program's key is the cheapest. It's slow, it isn't part of the program, and
// it mustn't share the odds, the states or the bounds that it checks.
part proofs/judge

import ./chart { Chart }
import ./key { Couplet, Key, Lead, follow }

// The judge takes charts whose readings are from 0 to 5, so that it can try each one.
const reading_count = 6

// A multiple of every range's width, which keeps the weights whole.
const width_multiple = 60

// The frequencies and the costs stand for the chart's own, which are floats.
pub data Judge { chart: Chart, frequencies: List<Size>, costs: List<Size> }
  where frequencies.size == chart.species.size,
    costs.size == chart.traits.size,
    every column in chart.traits {
      every range in column.ranges { 0 <= range.low and range.high < reading_count }
    }

// Stands for the specimens that have some one reading for each trait that's paid for. The
// candidates are the species that have those readings.
data Point { candidates: List<Size>, is_paid: List<Bool> }

spec fn Judge.has(self, point: Point) -> Bool {
  point.is_paid.size == @costs.size
    and every species in point.candidates { species < @frequencies.size }
}

spec fn Point.unpaid_count(self) -> Int { @is_paid.count(is_paid => not is_paid) }

spec fn Judge.point_after(self, point: Point, t: Int, reading: Int) -> Point {
  require @has(point), 0 <= t < @costs.size, not point.is_paid[t]
  claim @has(result) and result.unpaid_count() < point.unpaid_count()

  ranges = @chart.traits[t].ranges
  Point {
    candidates: point.candidates.filter(
      species => ranges[species].low <= reading <= ranges[species].high
    ),
    is_paid: point.is_paid.with_item_at(t, true),
  }
}

// A candidate's frequency, divided evenly among its readings for each paid trait before `count`.
spec fn Judge.share(self, point: Point, species: Size, count: Int) -> Int {
  require @has(point), species < @frequencies.size, 0 <= count <= @costs.size
  claim result >= 0

  if count == 0 { return @frequencies[species] }
  range = @chart.traits[count - 1].ranges[species]
  parts = if point.is_paid[count - 1] { range.high - range.low + 1 } else { 1 }
  @share(point, species, count - 1) * (width_multiple / parts)
}

// In proportion to how often the point's specimens are met.
spec fn Judge.weight(self, point: Point) -> Int {
  require @has(point)
  claim result >= 0

  point.candidates.sum(species => @share(point, species, @costs.size))
}

// What the point's specimens pay from this lead on, summed by their weights. The first question
// about a trait pays for it, and each of its readings then goes its own way through the key.
spec fn Judge.cost_from(
  self,
  couplets: [Couplet],
  lead: Lead,
  point: Point,
  readings: [Int],
) -> Int {
  require @has(point), readings.size == @costs.size
  decreases (couplets.size, point.unpaid_count(), reading_count + 1)
  claim result >= 0

  :couplet(index) = lead else return 0
  couplet = couplets.get(index) else return 0
  if point.candidates.is_empty() { return 0 }
  t = couplet.question.trait_index
  if point.is_paid.get(t) == false {
    return @cost_observing(couplets, lead, point, readings, t, reading_count)
  }

  @cost_from(couplets[..index], couplet.lead_for(readings), point, readings)
}

// What it costs to observe the trait, and to go on with each of its first `count` readings.
spec fn Judge.cost_observing(
  self,
  couplets: [Couplet],
  lead: Lead,
  point: Point,
  readings: [Int],
  t: Int,
  count: Int,
) -> Int {
  require @has(point), readings.size == @costs.size
  require 0 <= t < @costs.size, not point.is_paid[t], 0 <= count <= reading_count
  decreases (couplets.size, point.unpaid_count(), count)
  claim result >= 0

  if count == 0 { return @costs[t] * @weight(point) }
  last = count - 1
  @cost_observing(couplets, lead, point, readings, t, last)
    + @cost_from(couplets, lead, @point_after(point, t, last), readings.with_item_at(t, last))
}

spec fn Judge.start_point(self) -> Point {
  claim @has(result)

  Point {
    candidates: range_list(0, @frequencies.size).map(species => Size(species)),
    is_paid: @costs.map(_ => false),
  }
}

// A key's expected cost, times the weight of all the specimens.
pub spec fn Judge.key_cost(self, key: Key) -> Int {
  @cost_from(key.couplets, key.start, @start_point(), @costs.map(_ => 0))
}

fn Judge.start(self) -> Point {
  claim result == @start_point()

  Point {
    candidates: List.filled_by(@frequencies.size, species => species),
    is_paid: @costs.map(_ => false),
  }
}

fn Judge.after(self, point: Point, t: Size, reading: Int) -> Point {
  proved require @has(point) and t < @costs.size and not point.is_paid[t]
  claim result == @point_after(point, t, reading)

  ranges = @chart.traits[t].ranges
  var is_paid = point.is_paid
  is_paid[t] = true
  Point { candidates: point.candidates.filter(species => ranges[species].has(reading)), is_paid }
}

fn Judge.weigh(self, point: Point) -> i128 {
  proved require @has(point)
  claim result == @weight(point)

  var total: i128 = 0
  for species in point.candidates {
    var share: i128 = @frequencies[species]
    for t, column in @chart.traits {
      invariant share == @share(point, species, t)

      share *= width_multiple / if point.is_paid[t] { column.ranges[species].width() } else { 1 }
    }

    total += share
  }

  total
}

pub fn Judge.total_weight(self) -> i128 { @weigh(@start()) }

fn Judge.add_up(self, couplets: [Couplet], lead: Lead, point: Point, readings: List<Int>) -> i128 {
  proved require @has(point) and readings.size == @costs.size
  claim result == @cost_from(couplets, lead, point, readings)

  :couplet(index) = lead else return 0
  couplet = couplets.get(index) else return 0
  if point.candidates.is_empty() { return 0 }
  t = couplet.question.trait_index
  if point.is_paid.get(t) != false {
    is_at_most = (readings.get(t) else 0) <= couplet.question.threshold
    return @add_up(
      couplets[..index],
      if is_at_most { couplet.at_most } else { couplet.above },
      point,
      readings,
    )
  }

  var total = @weigh(point) * @costs[t]
  for reading in 0..reading_count {
    // The total has the trait's cost, and what follows each of the earlier readings.
    invariant total == @cost_observing(couplets, lead, point, readings, t, reading)

    var observed = copy readings
    observed[t] = reading
    total += @add_up(couplets, lead, @after(point, t, reading), observed)
  }

  total
}

pub fn Judge.cost_of(self, key: Key) -> i128 {
  claim result == @key_cost(key)

  @add_up(key.couplets, key.start, @start(), @costs.map(_ => 0))
}

// Tries every trait next, with every one of its readings.
fn Judge.search(self, point: Point, edit known: Map<Point, i128>) -> i128 {
  proved require @has(point) and @are_least(known)
  claim result == @least(point) and @are_least(known)

  if known.get(point) is some(total) { return total }
  is_settled = every t in 0..@costs.size {
    ranges = @chart.traits[t].ranges
    point.is_paid[t]
      or point.candidates.all(species => ranges[species] == ranges[point.candidates[0]])
  }

  if is_settled { return 0 }

  weight = @weigh(point)
  var best: i128? = none
  for t, cost in @costs {
    invariant best == @least_among(point, t) and @are_least(known)

    if point.is_paid[t] { continue }
    var total = weight * cost
    for reading in 0..reading_count {
      invariant total == @least_observing(point, t, reading) and @are_least(known)

      total += @search(@after(point, t, reading), edit known)
    }

    best = min(best else total, total)
  }

  lowest = best else panic("the candidates differ in a trait that isn't paid for")
  known[point] = lowest
  lowest
}

pub fn Judge.lowest_cost(self) -> i128 {
  // No two-way key that names each specimen exactly costs less, whatever its size, its thresholds
  // and the order of its questions.
  claim every key: Key {
    if key.is_exact(@chart) { result <= @key_cost(key) }
  }

  prove every key: Key {
    if key.is_exact(@chart) { @least(@start_point()) <= @key_cost(key) }
  } by {
    @no_lead_is_cheaper(key.couplets, key.start, @start_point(), @costs.map(_ => 0))
  }

  var known = Map<Point, i128>()
  @search(@start(), edit known)
}
