// When a key is sure enough to stop, and how it lists the species that are left.
import ./chart { max_species }
import ./ending { Name, are_names_of }
import ./figures
import ./odds { Odds, PerSpecies, State, Weights }
import ./work { Work, never_ran_out }

// The share, as a percentage, at which a key stops.
pub type Sureness = Int where 51 <= it <= 99

// Returns each species' part of the total, or none if they all have a frequency of 0.
pub fn shares_of(weights: Weights) -> PerSpecies? {
  var largest = weights[0]
  for weight in weights {
    if weight.is_above(largest) { largest = weight }
  }

  if largest.is_zero() { return none }
  var shares: PerSpecies = [0.0; max_species]
  for species, weight in weights { shares[species] = weight.over(largest) }
  total = shares.sum()
  for edit share in shares { share /= total }
  shares
}

pub fn shares_in(odds: Odds, state: State, edit work: Work) -> PerSpecies? {
  proved require state.is_for(odds.chart)
  claim if succeeds { never_ran_out() }

  work.spend(:share_species, state.observed.size, times: state.members.count_ones())
  shares_of(odds.weights(state))
}

pub fn is_sure_enough(shares: PerSpecies, sureness: Sureness) -> Bool {
  shares.any(share => figures.reaches(share * 100.0, F64(sureness)))
}

// How many species are likelier than this one, and not just by rounding. It goes by the weights,
// since the shares of several rare species may all be too small to tell from 0.
fn rank(weights: Weights, species: Size) -> Size {
  require species < max_species

  own = weights[species]
  weights.count(other => other.is_above(own) and not figures.reaches(own.over(other), 1.0))
}

// Lists the candidates, which are in file order, with the likeliest first.
pub fn likeliest_first(candidates: [Size], weights: Weights) -> List<Name> {
  require every species in candidates { species < max_species }
  claim are_names_of(result, candidates)

  if candidates.size == 1 { return ending.without_shares(candidates) }
  shares = shares_of(weights) else return ending.without_shares(candidates)
  candidates
    .sorted_by(species => rank(weights, species))
    .map(species => Name { species: u8(species), share: figures.nearest_percent(shares[species]) })
}
