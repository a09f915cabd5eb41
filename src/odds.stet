// How likely each result of an observation is.
//
// A species' specimens are spread evenly over its range, and its traits vary independently. So
// after a trait is observed, a candidate's weight is divided by the width of its range, whatever
// the reading was. The odds of all that follows thus depend only on which species are left and
// which traits were observed, and not on the readings or their order. That's what a State holds.
import ./chart { Chart, Range, max_species }
import ./position { Position }

// A set of species, with one bit for each.
pub type Members = u16

pub type Member = Int where 0 <= it < max_species

pub fn only(species: Member) -> Members { u16(1) << species }

pub inline fn each_member(members: Members, visit: fn(Member)) {
  var rest = members
  while rest != 0 {
    visit(rest.trailing_zeros())
    rest &= rest - 1
  }
}

// A number for each species.
pub type PerSpecies = [F64; max_species]

// `observed` is in order. It leaves out the traits in which all the members have the same range,
// since those tell nothing about them, and that lets more paths meet in one state.
pub data State { members: Members, observed: List<Size> }

pub data Outcome { chance: F64, state: State }

// A run of readings that are all in the ranges of just these species.
type Band { members: Members, width: F64 }

// What's worked out once about a trait. `alike` has, for each species, those with the same range.
type Column { bands: List<Band>, widths: List<F64>, log_widths: List<F64>, alike: List<Members> }

pub type Odds { frequencies: List<F64>, columns: List<Column> }

fn members_where(ranges: [Range], test: fn(Range) -> Bool) -> Members {
  var members: Members = 0
  for species, range in ranges {
    if test(range) { members |= only(species) }
  }

  members
}

fn Column.new(ranges: [Range]) -> Column {
  var edges = List<Int>(), bands = List<Band>()
  for range in ranges { edges.extend([range.low, range.high + 1]) }
  edges.sort()
  edges.dedup()
  for at in 1..edges.size {
    members = members_where(ranges, range => range.has(edges[at - 1]))
    bands.push(Band { members, width: F64(edges[at] - edges[at - 1]) })
  }

  widths = ranges.map(range => F64(range.width()))
  alike = ranges.map(range => members_where(ranges, other => other == range))
  Column { bands, widths, log_widths: widths.map(width => width.ln()), alike }
}

pub fn Odds.new(chart: Chart) -> Odds {
  Odds {
    frequencies: chart.species.map(species => species.frequency),
    columns: chart.traits.map(column => Column(column.ranges)),
  }
}

// How many different sets of species an observation of this trait can leave, at most.
pub fn Odds.result_count(self, trait_index: Size) -> Size {
  Set.of(@columns[trait_index].bands.map(band => band.members)).count(members => members != 0)
}

fn Odds.differ_in(self, members: Members, trait_index: Size) -> Bool {
  (members & ~@columns[trait_index].alike[members.trailing_zeros()]) != 0
}

// Whether observing this trait could rule out a member.
pub fn Odds.is_open(self, state: State, trait_index: Size) -> Bool {
  @differ_in(state.members, trait_index) and not state.observed.has(trait_index)
}

pub fn Odds.state_at(self, position: Position) -> State {
  require position.trait_in_hand() is none

  var members: Members = 0, observed = List<Size>()
  for species in position.candidates { members |= only(species) }
  for t in 0..@columns.size {
    if @differ_in(members, t) and not position.is_open(t) { observed.push(t) }
  }

  State { members, observed }
}

// Returns the chance that a specimen in this state is each species. It works in logarithms, since
// a product of many widths may be too large for a float.
pub fn Odds.shares(self, state: State) -> PerSpecies {
  // Species that are never met add nothing to the expected cost. Where only they are left, they
  // count equally, so that their part of the key is still a good one.
  var is_ever_met = false
  each_member(state.members, species => is_ever_met |= @frequencies[species] > 0.0)

  var shares: PerSpecies = [0.0; max_species], largest = -F64.infinity(), total = 0.0
  each_member(state.members, species => {
    var log_weight = if is_ever_met { @frequencies[species].ln() } else { 0.0 }
    for t in state.observed { log_weight -= @columns[t].log_widths[species] }
    shares[species] = log_weight
    largest = max(largest, log_weight)
  })

  each_member(state.members, species => {
    shares[species] = (shares[species] - largest).exp()
    total += shares[species]
  })

  for edit share in shares { share /= total }
  shares
}

fn Odds.state_after(self, state: State, trait_index: Size, members: Members) -> State {
  var observed = state.observed.filter(t => @differ_in(members, t))
  if @differ_in(members, trait_index) {
    observed.insert(observed.partition_point(t => t < trait_index), trait_index)
  }

  State { members, observed }
}

// Returns the states that observing an open trait can lead to, apart from those with no chance.
pub fn Odds.outcomes(self, state: State, shares: PerSpecies, trait_index: Size) -> List<Outcome> {
  column = @columns[trait_index]
  var outcomes = List<Outcome>()
  for band in column.bands {
    members = band.members & state.members
    var chance = 0.0
    each_member(members, species => chance += shares[species] * band.width / column.widths[species])
    if chance == 0.0 { continue }
    if edit outcomes.last_where(outcome => outcome.state.members == members) is some(same) {
      same.chance += chance
    } else {
      outcomes.push(Outcome { chance, state: @state_after(state, trait_index, members) })
    }
  }

  outcomes
}
