// Why no key beats the judge. Whatever a key asks about a trait, it can learn no more than the
// reading, and it can't end while the candidates differ in a trait that it hasn't paid for.
part of judge

// Whether the candidates have the same range in every trait that isn't paid for.
spec fn Judge.is_settled(self, point: Point) -> Bool {
  require @has(point)

  every t in 0..@costs.size {
    ranges = @chart.traits[t].ranges
    point.is_paid[t]
      or every species in point.candidates { ranges[species] == ranges[point.candidates[0]] }
  }
}

// The least that the point's specimens pay, if each trait's whole reading is learned at once.
spec fn Judge.least(self, point: Point) -> Int {
  require @has(point)
  decreases (point.unpaid_count(), 2, 0)

  if @is_settled(point) { 0 } else { @least_among(point, @costs.size) else 0 }
}

// The same, if the next trait is one of the first `count`. It's none if those are all paid for.
spec fn Judge.least_among(self, point: Point, count: Int) -> Int? {
  require @has(point), 0 <= count <= @costs.size
  decreases (point.unpaid_count(), 1, count)
  claim every t in 0..count {
    point.is_paid[t]
      or (result is some(total) and total <= @least_observing(point, t, reading_count))
  }

  if count == 0 { return none }
  earlier = @least_among(point, count - 1)
  if point.is_paid[count - 1] { return earlier }
  total = @least_observing(point, count - 1, reading_count)
  min(earlier else total, total)
}

// What it costs to observe the trait, and the least that follows each of its first `count`
// readings.
spec fn Judge.least_observing(self, point: Point, t: Int, count: Int) -> Int {
  require @has(point), 0 <= t < @costs.size, not point.is_paid[t], 0 <= count <= reading_count
  decreases (point.unpaid_count(), 0, count)

  if count == 0 { return @costs[t] * @weight(point) }
  @least_observing(point, t, count - 1) + @least(@point_after(point, t, count - 1))
}

spec fn Judge.are_least(self, known: Map<Point, i128>) -> Bool {
  every point, total in known { @has(point) and total == @least(point) }
}

spec fn Point.includes(self, readings: [Int], specimen: [Int]) -> Bool {
  specimen.size == @is_paid.size
    and readings.size == @is_paid.size
    and every t in 0..@is_paid.size { not @is_paid[t] or specimen[t] == readings[t] }
}

// Whether the candidates have the readings, and the lead names the point's specimens exactly.
spec fn Judge.names_all(
  self,
  couplets: [Couplet],
  lead: Lead,
  point: Point,
  readings: [Int],
) -> Bool {
  @has(point)
    and readings.size == @costs.size
    and (every species in point.candidates {
      every t in 0..@costs.size {
        range = @chart.traits[t].ranges[species]
        not point.is_paid[t] or range.low <= readings[t] <= range.high
      }
    })
    and every specimen: List<Int> {
      if @chart.is_valid(specimen) and point.includes(readings, specimen) {
        @chart.names_exactly(specimen, follow(couplets, lead, specimen))
      }
    }
}

// One of the point's specimens of this species.
spec fn Judge.sample(self, point: Point, readings: [Int], species: Size) -> [Int] {
  require @has(point), readings.size == @costs.size, species < @frequencies.size

  range_list(0, @costs.size).map(t => if point.is_paid[t] {
    readings[t]
  } else {
    Int(@chart.traits[t].ranges[species].low)
  })
}

// An ending lists the same species for all of its specimens. So it lists `other`, which then has to
// fit the specimens at both ends of `one`'s range.
proof fn Judge.ending_has_no_outlier(
  self,
  couplets: [Couplet],
  lead: Lead,
  point: Point,
  readings: [Int],
  one: Size,
  other: Size,
  t: Int,
) {
  require @names_all(couplets, lead, point, readings)
  require not (lead is :couplet(index) and index < couplets.size)
  require point.candidates.has(one),
    point.candidates.has(other),
    0 <= t < @costs.size,
    not point.is_paid[t]

  spec ranges = @chart.traits[t].ranges
  claim ranges[other].low <= ranges[one].low and ranges[one].high <= ranges[other].high

  typical = @sample(point, readings, other)
  prove @chart.fits(typical, other) and point.includes(readings, typical)
  prove follow(couplets, lead, typical).has(other)
  least = @sample(point, readings, one)
  prove @chart.fits(least, one) and point.includes(readings, least)
  most = least.with_item_at(t, ranges[one].high)
  prove @chart.fits(most, one) and point.includes(readings, most)
}

proof fn Judge.no_lead_is_cheaper(
  self,
  couplets: [Couplet],
  lead: Lead,
  point: Point,
  readings: [Int],
) {
  require @names_all(couplets, lead, point, readings)
  decreases (couplets.size, point.unpaid_count(), reading_count + 1)
  claim @least(point) <= @cost_from(couplets, lead, point, readings)

  if point.candidates.is_empty() { return }
  if lead is :couplet(index) and couplets.get(index) is some(couplet) {
    t = couplet.question.trait_index
    if point.is_paid.get(t) == false {
      @no_reading_is_cheaper(couplets, lead, point, readings, t, reading_count)
    } else {
      @no_lead_is_cheaper(couplets[..index], couplet.lead_for(readings), point, readings)
    }

    return
  }

  first = point.candidates[0]
  prove every t in 0..@costs.size {
    every species in point.candidates {
      if not point.is_paid[t] {
        @chart.traits[t].ranges[species] == @chart.traits[t].ranges[first]
      }
    }
  } by {
    @ending_has_no_outlier(couplets, lead, point, readings, species, first, t)
    @ending_has_no_outlier(couplets, lead, point, readings, first, species, t)
  }
}

proof fn Judge.no_reading_is_cheaper(
  self,
  couplets: [Couplet],
  lead: Lead,
  point: Point,
  readings: [Int],
  t: Int,
  count: Int,
) {
  require @names_all(couplets, lead, point, readings)
  require 0 <= t < @costs.size, not point.is_paid[t], 0 <= count <= reading_count
  decreases (couplets.size, point.unpaid_count(), count)
  claim @least_observing(point, t, count)
    <= @cost_observing(couplets, lead, point, readings, t, count)

  if count == 0 { return }
  last = count - 1
  @no_reading_is_cheaper(couplets, lead, point, readings, t, last)
  @no_lead_is_cheaper(couplets, lead, @point_after(point, t, last), readings.with_item_at(t, last))
}
