// Lower bounds on the expected cost from a state, which let the search skip most states. A bound
// that's too high would make it skip the cheapest key.
import ./chart { Chart, max_species }
import ./odds { Member, Members, Odds, PerSpecies, State, each_member, members_where, only }
import ./figures
import ./huffman
import ./sure { Sureness }
import ./work { Work }

// An observation of one species that may rule out a rival, with the chances that it does or not.
// `unlike` has all the species whose range in this trait isn't the same as its own.
data Attempt { trait_index: Size, cost: F64, success: F64, failure: F64, unlike: Members }

// A trait, and the most information that it can give.
data Source { trait_index: Size, cost: F64, information: F64 }

pub type Bound {
  // By species and then by rival, with the best value first.
  attempts: List<List<List<Attempt>>>,
  // In the same order, how many of those succeed at least half of the time.
  halvings: [[Size; max_species]; max_species],
  // The traits with the best value first, measured in nats and in whole two-way questions.
  in_nats: List<Source>,
  in_questions: List<Source>,
  lookalikes: [Members; max_species],
}

pub spec fn Bound.is_for(self, chart: Chart) -> Bool {
  @attempts.size == chart.species.size
    and (every rivals in @attempts { rivals.size == chart.species.size })
    and are_for(@in_nats, chart)
    and are_for(@in_questions, chart)
}

spec fn are_for(sources: [Source], chart: Chart) -> Bool {
  every source in sources { source.trait_index < chart.traits.size }
}

// More than the rounding error in information, which a very dear trait would otherwise magnify.
const information_margin = 1e-13

// The full key never stops for being sure. So apart from lookalikes, an ending leaves the doubt of
// a choice among just one species, and that one has all of its specimens.
const no_doubt = 1.0
const whole_share = 1.0

fn attempts_against(chart: Chart, species: Size, rival: Size) -> List<Attempt> {
  proved require species < chart.species.size and rival < chart.species.size
  claim never panics

  var attempts = List<Attempt>()
  for t, column in chart.traits {
    (own, other) = (column.ranges[species], column.ranges[rival])
    if own == other { continue }
    overlap = max(min(own.high, other.high) - max(own.low, other.low) + 1, 0)
    success = F64(own.width() - overlap) / F64(own.width())
    failure = F64(overlap) / F64(own.width())
    unlike = members_where(column.ranges, range => range != own)
    attempts.push(Attempt { trait_index: t, cost: column.cost, success, failure, unlike })
  }

  attempts.sort_by(one => if one.success > 0.0 { one.cost / one.success } else { F64.infinity() })
  attempts
}

fn halvings_in(attempts: [List<List<Attempt>>]) -> [[Size; max_species]; max_species] {
  proved require attempts.size <= max_species
  proved require every rivals in attempts { rivals.size <= max_species }
  claim never panics

  var halvings: [[Size; max_species]; max_species] = [[0; max_species]; max_species]
  for species, rivals in attempts {
    for rival, against in rivals {
      halvings[species][rival] = against.count(attempt => attempt.failure <= 0.5)
    }
  }

  halvings
}

// `measure` gives a trait's information from its number of results.
fn sources_of(chart: Chart, odds: Odds, measure: fn(F64) -> F64) -> List<Source> {
  proved require identical(odds.chart, chart)
  claim are_for(result, chart)

  var sources = List<Source>()
  for t, column in chart.traits {
    information = measure(F64(odds.result_count(t)))
    if information > 0.0 {
      sources.push(Source { trait_index: t, cost: column.cost, information })
    }
  }

  sources.sort_by(source => source.cost / source.information)
  sources
}

pub fn Bound.new(chart: Chart, odds: Odds) -> Bound {
  proved require identical(odds.chart, chart)
  claim never panics
  claim result.is_for(chart)

  count = chart.species.size
  attempts = List.filled_by(count, species => {
    List.filled_by(count, rival => attempts_against(chart, species, rival))
  })

  var lookalikes: [Members; max_species] = [0; max_species]
  for pair in chart.lookalikes() {
    lookalikes[pair.first] |= only(pair.second)
    lookalikes[pair.second] |= only(pair.first)
  }

  halvings = halvings_in(attempts)
  in_nats = sources_of(chart, odds, results => results.ln())
  in_questions = sources_of(chart, odds, results => results.log2().ceil())
  Bound { attempts, halvings, in_nats, in_questions, lookalikes }
}

// The expected cost of making these attempts in order, until one succeeds or none is left. It
// leaves out the traits that differ for any of `counted_rivals`, since the caller has counted
// those.
fn cost_of(attempts: [Attempt], observed: [Size], counted_rivals: Members, edit work: Work) -> F64 {
  var cost = 0.0, chance = 1.0, checked: Size = 0
  for attempt in attempts {
    checked += 1
    if (attempt.unlike & counted_rivals) != 0 or observed.has(attempt.trait_index) { continue }
    cost += chance * attempt.cost
    chance *= attempt.failure
    if chance == 0.0 { break }
  }

  work.spend(:check_trait, observed.size, times: checked)
  cost
}

// Even someone who knew the species, and had only one rival to deal with, would have to observe the
// traits in which the two differ until the rival was ruled out or none was left. The cheapest order
// for that is by cost over chance of success. A key pays at least as much for its hardest rival.
//
// A parent can never rule out its hybrids, so a key has to observe every trait that differs in any
// of them. Their costs can thus be added up, so long as no trait is counted twice.
fn Bound.hardest_rival(self, state: State, species: Member, edit work: Work) -> F64 {
  var hardest = 0.0, for_hybrids = 0.0, hybrids: Members = 0
  each_member(state.members & ~only(species), rival => {
    attempts = @attempts[species][rival]
    if attempts.first() is some(best) and best.success > 0.0 {
      hardest = max(hardest, cost_of(attempts, state.observed, 0, edit work))
    } else {
      for_hybrids += cost_of(attempts, state.observed, hybrids, edit work)
      hybrids |= only(rival)
    }
  })

  max(hardest, for_hybrids)
}

// No key can buy this much information for less than the open traits with the best value charge.
fn price_of(information: F64, sources: [Source], odds: Odds, state: State, edit work: Work) -> F64 {
  proved require are_for(sources, odds.chart) and state.is_for(odds.chart)

  var needed = information - information_margin, cost = 0.0
  for source in sources {
    if needed <= 0.0 { break }
    work.spend(:check_trait, state.observed.size)
    if not odds.is_open(state, source.trait_index) { continue }
    cost += source.cost * min(needed / source.information, 1.0)
    needed -= source.information
  }

  cost
}

// A key has to learn the species, apart from the choice among its lookalikes. Any ending may leave
// as much doubt as a choice among `doubt` equally likely species does.
fn Bound.by_information(
  self,
  odds: Odds,
  state: State,
  shares: PerSpecies,
  doubt: F64,
  edit work: Work,
) -> F64 {
  proved require @is_for(odds.chart) and state.is_for(odds.chart)

  var needed = 0.0
  each_member(state.members, species => {
    share = shares[species]
    largest_ending = 1 + (@lookalikes[species] & state.members).count_ones()
    if share > 0.0 {
      needed -= share * (share * max(F64(largest_ending), doubt)).ln()
    }
  })

  price_of(needed, @in_nats, odds, state, edit work)
}

// At most this share of the state's specimens are of this species, and fit the rival too.
//
// Traits vary independently, so each halving that isn't yet observed leaves at most half of them.
// The shares already allow for the ones that are. To save looking for those, this takes every
// observed trait to be one. That can only make the result larger, which makes the bound lower.
fn Bound.share_like(self, state: State, shares: PerSpecies, species: Member, rival: Member) -> F64 {
  left = @halvings[species][rival] - state.observed.size
  if left > 0 { shares[species] * 0.5.powi(left) } else { shares[species] }
}

// A key spends at least this on the specimens of these members, for each specimen in the state.
// Where it stops, one of them has a share of `least_share` or more, or else they're all lookalikes.
// That limits how many specimens can reach the endings where that one is the likeliest:
// - Those of the first sort hold at most its own specimens, divided by `least_share`.
// - In the others, a lookalike's specimens fit it too, and are no more than its own that fit the
//   lookalike. So each lookalike adds at most the smaller of those two shares.
// A larger limit never needs more questions, so it's safe for one to be too large.
fn Bound.by_questions(
  self,
  odds: Odds,
  state: State,
  shares: PerSpecies,
  members: Members,
  least_share: F64,
  edit work: Work,
) -> F64 {
  proved require @is_for(odds.chart) and state.is_for(odds.chart)

  work.spend(:join_species, members.count_ones(), times: members.count_ones())
  var limits: PerSpecies = [0.0; max_species], count = 0, total = 0.0
  for species in 0..max_species {
    invariant 0 <= count <= species

    if (members & only(species)) == 0 { continue }
    share = shares[species]
    var limit = share / least_share
    each_member(@lookalikes[species] & members, other => {
      limit += min(
        @share_like(state, shares, species, other),
        @share_like(state, shares, other, species),
      )
    })

    limits[count] = limit
    count += 1
    total += share
  }

  if total == 0.0 { return 0.0 }
  needed = huffman.fewest_questions(edit limits[..count], total)
  total * price_of(needed, @in_questions, odds, state, edit work)
}

// The bound for the full key. It's the larger of two, each of which is safe by itself.
//
// `together` is what it must cost to tell all the members apart.
//
// The other splits the members in two. A key's expected cost is what it spends on the dear ones'
// specimens plus what it spends on the rest's, and no specimen is in both, so a bound on each part
// can be added. `for_dear` and `for_rest` charge each species for its hardest rival. The rest
// also have to be told from each other, but the same observations may serve for that, so only the
// larger of those two costs counts.
//
// Any split would be safe. This one sets apart a species, such as a hybrid's parent, whose hardest
// rival alone costs more than `together`. If there's none, the split can't give more than that.
pub fn Bound.at(self, odds: Odds, state: State, edit work: Work) -> F64 {
  proved require @is_for(odds.chart) and state.is_for(odds.chart)
  claim never panics

  work.spend(:weigh_species, state.observed.size, times: state.members.count_ones())
  shares = odds.shares(state)
  together = max(
    @by_information(odds, state, shares, no_doubt, edit work),
    @by_questions(odds, state, shares, state.members, whole_share, edit work),
  )

  var for_dear = 0.0, for_rest = 0.0, rest: Members = 0
  each_member(state.members, species => {
    hardest = @hardest_rival(state, species, edit work)
    if hardest > together {
      for_dear += shares[species] * hardest
    } else {
      for_rest += shares[species] * hardest
      rest |= only(species)
    }
  })

  if rest == state.members { return together }
  to_part_rest = @by_questions(odds, state, shares, rest, whole_share, edit work)
  max(together, for_dear + max(for_rest, to_part_rest))
}

// The bound for a key that stops when it's this sure. Such an ending leaves the most doubt if its
// first name is only just likely enough, and the others share the rest equally.
pub fn Bound.until_sure(
  self,
  odds: Odds,
  state: State,
  shares: PerSpecies,
  sureness: Sureness,
  edit work: Work,
) -> F64 {
  proved require @is_for(odds.chart) and state.is_for(odds.chart)
  claim never panics

  first = F64(sureness) / 100.0 * (1.0 - figures.tolerance)
  each_other = (1.0 - first) / F64(state.members.count_ones() - 1)
  entropy = -first * first.ln() - (1.0 - first) * each_other.ln()
  max(
    @by_information(odds, state, shares, entropy.exp(), edit work),
    @by_questions(odds, state, shares, state.members, first, edit work),
  )
}
