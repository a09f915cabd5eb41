// How likely each result of an observation is.
//
// A species' specimens are spread evenly over its range, and its traits vary independently. So
// after a trait is observed, a candidate's weight is divided by the width of its range, whatever
// the reading was. The odds of all that follows thus depend only on which species are left and
// which traits were observed, and not on the readings or their order. That's what a State holds.
import ./chart { Chart, Range, max_species }
import ./position { Position }
import ./weight { Weight }

// A set of species, with one bit for each.
pub type Members = u16

pub type Member = Int where 0 <= it < max_species

pub spec fn is_member(species: Int, members: Members) -> Bool {
  0 <= species < max_species and has_bit(members, species)
}

pub fn only(species: Member) -> Members {
  claim every other in 0..max_species { is_member(other, result) == (other == species) }

  u16(1) << species
}

pub inline fn each_member<E>(members: Members, visit: fn(Member) fails E) {
  var rest = members
  while rest != 0 {
    invariant (rest & ~members) == 0
    decreases rest

    visit(rest.trailing_zeros())
    rest &= rest - 1
  }
}

// A number for each species.
pub type PerSpecies = [F64; max_species]

pub type Weights = [Weight; max_species]

// `observed` is in order. It leaves out the traits in which all the members have the same range,
// since those tell nothing about them, and that lets more paths meet in one state.
pub data State { members: Members, observed: List<Size> }

// Whether the state has members, and only this chart's species and traits.
pub spec fn State.is_for(self, chart: Chart) -> Bool {
  @members != 0
    and (every species in 0..max_species {
      if is_member(species, @members) { species < chart.species.size }
    })
    and every t in @observed { t < chart.traits.size }
}

// Whether two of the members have different ranges.
spec fn members_differ(ranges: [Range], members: Members) -> Bool {
  any one in 0..ranges.size {
    any other in 0..ranges.size {
      is_member(one, members) and is_member(other, members) and ranges[one] != ranges[other]
    }
  }
}

// Whether observing this trait could rule out a member.
pub spec fn State.has_open(self, chart: Chart, trait_index: Int) -> Bool {
  0 <= trait_index < chart.traits.size
    and members_differ(chart.traits[trait_index].ranges, @members)
    and not @observed.has(trait_index)
}

// Each observation makes this smaller, so the search has to end.
pub spec fn State.open_count(self, chart: Chart) -> Int {
  claim result >= 0

  range_list(0, chart.traits.size).count(t => @has_open(chart, t))
}

pub data Outcome { chance: F64, state: State }

// A run of readings that are all in the ranges of just these species.
type Band { members: Members, width: F64 }

// The first reading of a band, or the one after its last.
type Edge = Int where -1_000_000_000_000_000_000 < it <= 1_000_000_000_000_000_000

// What's worked out once about a trait. `same_range` has, for each species, those with its range.
type Column {
  ranges: List<Range>,
  bands: List<Band>,
  widths: List<F64>,
  log_widths: List<F64>,
  same_range: List<Members>,
}

spec fn Column.is_for(self, ranges: [Range]) -> Bool {
  @ranges.size == ranges.size
    and @widths.size == ranges.size
    and @log_widths.size == ranges.size
    and @same_range.size == ranges.size
    and every one in 0..ranges.size {
      every other in 0..ranges.size {
        is_member(other, @same_range[one]) == (ranges[other] == ranges[one])
      }
    }
}

pub type Odds {
  pub readonly chart: ProofOnly<Chart>,
  frequencies: List<F64>,
  columns: List<Column>,
}
  claim @frequencies.size == @chart.species.size and @columns.size == @chart.traits.size
  claim every t in 0..@columns.size { @columns[t].is_for(@chart.traits[t].ranges) }

pub fn members_where(ranges: [Range], test: fn(Range) -> Bool) -> Members {
  proved require ranges.size <= max_species
  claim every species in 0..ranges.size { is_member(species, result) == test(ranges[species]) }

  var members: Members = 0
  for species, range in ranges {
    if test(range) { members |= only(species) }
  }

  members
}

fn Column.new(ranges: [Range]) -> Column {
  proved require ranges.size <= max_species
  claim result.is_for(ranges)

  var edges = List<Edge>(), bands = List<Band>()
  for range in ranges { edges.extend([range.low, range.high + 1]) }
  edges.sort()
  edges.dedup()
  for at in 1..edges.size {
    members = members_where(ranges, range => range.has(edges[at - 1]))
    bands.push(Band { members, width: F64(edges[at] - edges[at - 1]) })
  }

  widths = ranges.map(range => F64(range.width()))
  same_range = ranges.map(range => members_where(ranges, other => other == range))
  Column { ranges, bands, widths, log_widths: widths.map(width => width.ln()), same_range }
}

pub fn Odds.new(chart: Chart) -> Odds {
  claim never panics
  claim identical(result.chart, chart)

  Odds {
    chart: proof_only(chart),
    frequencies: chart.species.map(species => species.frequency),
    columns: chart.traits.map(column => Column(column.ranges)),
  }
}

// How many different sets of species an observation of this trait can leave, at most.
pub fn Odds.result_count(self, trait_index: Size) -> Size {
  proved require trait_index < @chart.traits.size

  Set.of(@columns[trait_index].bands.map(band => band.members)).count(members => members != 0)
}

fn Odds.differ_in(self, members: Members, trait_index: Size) -> Bool {
  proved require State { members, observed: [] }.is_for(@chart) and trait_index < @columns.size
  claim result == members_differ(@chart.traits[trait_index].ranges, members)

  (members & ~@columns[trait_index].same_range[members.trailing_zeros()]) != 0
}

pub fn Odds.differing_traits(self, members: Members) -> List<Size> {
  proved require State { members, observed: [] }.is_for(@chart)
  claim never panics
  claim every t in result { t < @chart.traits.size }

  var differing = List<Size>()
  for t in 0..@columns.size {
    if @differ_in(members, t) { differing.push(t) }
  }

  differing
}

pub fn Odds.is_open(self, state: State, trait_index: Size) -> Bool {
  proved require state.is_for(@chart) and trait_index < @chart.traits.size
  claim never panics
  claim result == state.has_open(@chart, trait_index)

  @differ_in(state.members, trait_index) and not state.observed.has(trait_index)
}

// How some species' ranges lie against each other, wherever the readings start and whichever way
// they run. Two traits with the same shape give the same odds for those species.
pub data Shape { ends: List<(Int, Int)> }

pub fn Odds.shape(self, state: State, trait_index: Size) -> Shape {
  proved require state.is_for(@chart) and trait_index < @chart.traits.size
  claim never panics

  ranges = @columns[trait_index].ranges
  first = ranges[state.members.trailing_zeros()]
  var rising = List<(Int, Int)>(), falling = List<(Int, Int)>()
  each_member(state.members, species => {
    Range { low, high } = ranges[species]
    rising.push((low - first.low, high - first.low))
    falling.push((first.high - high, first.high - low))
  })

  Shape { ends: min(rising, falling) }
}

pub fn Odds.state_at(self, position: Position) -> State {
  require position.trait_in_hand() is none
  proved require position.is_for(@chart)
  claim never panics
  claim result.is_for(@chart)

  // The search and the key agree on which traits are worth observing.
  claim every t in 0..@chart.traits.size { result.has_open(@chart, t) == position.is_open[t] }

  var members: Members = 0, observed = List<Size>()
  for at, species in position.candidates {
    invariant every other in 0..max_species {
      is_member(other, members) == position.candidates[..at].has(other)
    }

    members |= only(species)
  }

  for t in 0..@columns.size {
    invariant every done: Size {
      observed.has(done)
        == (done < t
          and members_differ(@chart.traits[done].ranges, members)
          and not position.is_open[done])
    }

    if @differ_in(members, t) and not position.is_open[t] { observed.push(t) }
  }

  State { members, observed }
}

pub fn Odds.is_ever_met(self, state: State) -> Bool {
  proved require state.is_for(@chart)
  claim never panics

  var is_met = false
  each_member(state.members, species => is_met |= @frequencies[species] > 0.0)
  is_met
}

// Returns the chance that a specimen in this state is each species. It works in logarithms, since
// a product of many widths may be too large for a float.
pub fn Odds.shares(self, state: State) -> PerSpecies {
  proved require state.is_for(@chart)
  claim never panics

  // Species that are never met add nothing to the expected cost. Where only they are left, they
  // count equally, so that their part of the key is still a good one.
  is_ever_met = @is_ever_met(state)

  var shares: PerSpecies = [0.0; max_species], largest = -F64.infinity(), total = 0.0
  each_member(state.members, species => {
    var log_weight = if is_ever_met { @frequencies[species].ln() } else { 0.0 }
    for t in state.observed { log_weight -= @columns[t].log_widths[species] }
    shares[species] = log_weight
    largest = max(largest, log_weight)
  })

  each_member(state.members, species => {
    shares[species] = (shares[species] - largest).exp()
    total += shares[species]
  })

  for edit share in shares { share /= total }
  shares
}

// Returns a weight in proportion to each species' specimens in this state. `shares` is good enough
// for a cost, but these keep twelve digits and more, and a species that's never met has none.
pub fn Odds.weights(self, state: State) -> Weights {
  proved require state.is_for(@chart)
  claim never panics

  var weights: Weights = [Weight(0.0); max_species]
  each_member(state.members, species => {
    var weight = Weight(@frequencies[species])
    for t in state.observed { weight = weight.divided_by(@columns[t].widths[species]) }
    weights[species] = weight
  })

  weights
}

pub fn Odds.state_after(self, state: State, trait_index: Size, members: Members) -> State {
  proved require state.is_for(@chart) and state.has_open(@chart, trait_index)
  proved require members != 0 and (members & ~state.members) == 0
  claim result.members == members
    and result.is_for(@chart)
    and result.open_count(@chart) < state.open_count(@chart)

  var observed = state.observed.filter(t => @differ_in(members, t))
  if @differ_in(members, trait_index) {
    observed.insert(observed.partition_point(t => t < trait_index), trait_index)
  }

  next = State { members, observed }
  proof fewer_are_open(@chart, state, next, trait_index, @chart.traits.size)
  next
}

proof fn fewer_are_open(chart: Chart, state: State, next: State, closed: Int, size: Int) {
  require 0 <= size <= chart.traits.size
  require state.has_open(chart, closed) and not next.has_open(chart, closed)
  require every t in 0..size {
    if next.has_open(chart, t) { state.has_open(chart, t) }
  }

  claim range_list(0, size).count(t => next.has_open(chart, t)) + Int(closed < size)
    <= range_list(0, size).count(t => state.has_open(chart, t))
  decreases size

  if size > 0 { fewer_are_open(chart, state, next, closed, size - 1) }
}

// Returns the states that observing an open trait can lead to, apart from those with no chance.
pub fn Odds.outcomes(self, state: State, shares: PerSpecies, trait_index: Size) -> List<Outcome> {
  proved require state.is_for(@chart) and state.has_open(@chart, trait_index)
  claim never panics
  claim every outcome in result {
    outcome.state.is_for(@chart) and outcome.state.open_count(@chart) < state.open_count(@chart)
  }

  column = @columns[trait_index]
  var outcomes = List<Outcome>()
  for band in column.bands {
    members = band.members & state.members
    var chance = 0.0
    each_member(members, species => chance += shares[species] * band.width / column.widths[species])
    if chance == 0.0 { continue }
    if edit outcomes.last_where(outcome => outcome.state.members == members) is some(same) {
      same.chance += chance
    } else {
      outcomes.push(Outcome { chance, state: @state_after(state, trait_index, members) })
    }
  }

  outcomes
}

// Visits each set of members that observing a trait can leave, with its chance, unless that's 0.
// It's quicker than `outcomes`, but a set comes twice if its readings aren't all together.
pub inline fn Odds.each_result<E>(
  self,
  state: State,
  shares: PerSpecies,
  trait_index: Size,
  visit: fn(Members, F64) fails E,
) {
  proved require state.is_for(@chart) and trait_index < @chart.traits.size

  column = @columns[trait_index]
  var per_reading = shares, width = 0.0
  each_member(state.members, species => per_reading[species] /= column.widths[species])
  for at, band in column.bands {
    members = band.members & state.members
    width += band.width
    if column.bands.get(at + 1) is some(next) and (next.members & state.members) == members {
      continue
    }

    var chance = 0.0
    each_member(members, species => chance += per_reading[species] * width)
    if chance > 0.0 { visit(members, chance) }
    width = 0.0
  }
}
