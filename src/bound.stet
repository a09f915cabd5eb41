// Lower bounds on the expected cost from a state, which let the search skip most states. A bound
// that's too high would make it skip the cheapest key.
import ./chart { Chart, max_species }
import ./odds { Members, Odds, PerSpecies, State, each_member, only }
import ./figures
import ./sure { Sureness }
import ./work { Work }

// An observation of one species that may rule out a rival, with the chances that it does or not.
data Attempt { trait_index: Size, cost: F64, success: F64, failure: F64 }

// A trait, and the most information that it can give, in nats.
data Source { trait_index: Size, cost: F64, information: F64 }

pub type Bound {
  attempts: List<List<List<Attempt>>>,  // by species and then by rival, with the best value first
  sources: List<Source>,                // with the best value first
  lookalikes: [Members; max_species],
}

pub spec fn Bound.is_for(self, chart: Chart) -> Bool {
  @attempts.size == chart.species.size
    and (every rivals in @attempts { rivals.size == chart.species.size })
    and every source in @sources { source.trait_index < chart.traits.size }
}

// More than the rounding error of an entropy, which a very dear trait would otherwise magnify.
const entropy_margin = 1e-13

fn attempts_against(chart: Chart, species: Size, rival: Size) -> List<Attempt> {
  var attempts = List<Attempt>()
  for t, column in chart.traits {
    (own, other) = (column.ranges[species], column.ranges[rival])
    if own == other { continue }
    overlap = max(min(own.high, other.high) - max(own.low, other.low) + 1, 0)
    success = F64(own.width() - overlap) / F64(own.width())
    failure = F64(overlap) / F64(own.width())
    attempts.push(Attempt { trait_index: t, cost: column.cost, success, failure })
  }

  attempts.sort_by(one => if one.success > 0.0 { one.cost / one.success } else { F64.infinity() })
  attempts
}

pub fn Bound.new(chart: Chart, odds: Odds) -> Bound {
  proved require identical(odds.chart, chart)
  claim never panics
  claim result.is_for(chart)

  count = chart.species.size
  attempts = List.filled_by(count, species => {
    List.filled_by(count, rival => attempts_against(chart, species, rival))
  })

  var sources = List<Source>()
  for t, column in chart.traits {
    information = F64(odds.result_count(t)).ln()
    if information > 0.0 {
      sources.push(Source { trait_index: t, cost: column.cost, information })
    }
  }

  sources.sort_by(source => source.cost / source.information)

  var lookalikes: [Members; max_species] = [0; max_species]
  for pair in chart.lookalikes() {
    lookalikes[pair.first] |= only(pair.second)
    lookalikes[pair.second] |= only(pair.first)
  }

  Bound { attempts, sources, lookalikes }
}

// The expected cost of making these attempts in order, until one succeeds or none is left.
fn cost_of(attempts: [Attempt], observed: [Size], edit work: Work) -> F64 {
  var cost = 0.0, chance = 1.0, checked: Size = 0
  for attempt in attempts {
    checked += 1
    if observed.has(attempt.trait_index) { continue }
    cost += chance * attempt.cost
    chance *= attempt.failure
    if chance == 0.0 { break }
  }

  work.spend(:check_trait, observed.size, times: checked)
  cost
}

// Even someone who knew the species, and had only one rival to deal with, would have to observe the
// traits in which the two differ until the rival was ruled out or none was left. The cheapest order
// for that is by cost over chance of success. A key pays at least as much for its hardest rival.
fn Bound.by_hardest_rival(self, state: State, shares: PerSpecies, edit work: Work) -> F64 {
  var total = 0.0
  each_member(state.members, species => {
    var hardest = 0.0
    each_member(state.members & ~only(species), rival => {
      hardest = max(hardest, cost_of(@attempts[species][rival], state.observed, edit work))
    })

    total += shares[species] * hardest
  })

  total
}

// A key has to learn the species, apart from the choice among its lookalikes. It can't buy that
// much information for less than the open traits with the best value would charge. Any ending may
// leave as much doubt as a choice among `doubt` equally likely species does.
fn Bound.by_information(
  self,
  odds: Odds,
  state: State,
  shares: PerSpecies,
  doubt: F64,
  edit work: Work,
) -> F64 {
  proved require @is_for(odds.chart) and state.is_for(odds.chart)

  var needed = -entropy_margin, cost = 0.0
  each_member(state.members, species => {
    share = shares[species]
    largest_ending = 1 + (@lookalikes[species] & state.members).count_ones()
    if share > 0.0 {
      needed -= share * (share * max(F64(largest_ending), doubt)).ln()
    }
  })

  for source in @sources {
    if needed <= 0.0 { break }
    work.spend(:check_trait, state.observed.size)
    if not odds.is_open(state, source.trait_index) { continue }
    cost += source.cost * min(needed / source.information, 1.0)
    needed -= source.information
  }

  cost
}

pub fn Bound.at(self, odds: Odds, state: State, edit work: Work) -> F64 {
  proved require @is_for(odds.chart) and state.is_for(odds.chart)
  claim never panics

  work.spend(:weigh_species, state.observed.size, times: state.members.count_ones())
  shares = odds.shares(state)
  max(
    @by_hardest_rival(state, shares, edit work),
    @by_information(odds, state, shares, 1.0, edit work),
  )
}

// The bound for a key that stops when it's this sure. Such an ending leaves the most doubt if its
// first name is only just likely enough, and the others share the rest equally.
pub fn Bound.until_sure(
  self,
  odds: Odds,
  state: State,
  shares: PerSpecies,
  sureness: Sureness,
  edit work: Work,
) -> F64 {
  proved require @is_for(odds.chart) and state.is_for(odds.chart)
  claim never panics

  first = F64(sureness) / 100.0 * (1.0 - figures.tolerance)
  each_other = (1.0 - first) / F64(state.members.count_ones() - 1)
  entropy = -first * first.ln() - (1.0 - first) * each_other.ln()
  @by_information(odds, state, shares, entropy.exp(), edit work)
}
