import ./chart { Reading }
import ./samples { chart_of }

// The weights of species with these frequencies, once these traits have all been observed.
fn weights_for(frequencies: [F64], observed: [List<(Reading, Reading)>] = []) -> Weights {
  var columns = copy observed
  columns.push(frequencies.map(_ => (0, 0)))
  var chart = chart_of(columns)
  for species, frequency in frequencies { chart.species[species].frequency = frequency }
  members = u16((1 << frequencies.size) - 1)
  Odds(chart).weights(State { members, observed: List.filled_by(observed.size, t => t) })
}

fn describe(frequencies: [F64], observed: [List<(Reading, Reading)>] = []) -> Text {
  candidates: List<Size> = List.filled_by(frequencies.size, species => species)
  likeliest_first(candidates, weights_for(frequencies, observed))
    .map(name => "S{name.species}" + (name.share.map(share => " {share}") else ""))
    .join(", ")
}

test "names are listed likeliest first, with ties in file order and halves going up" {
  expect describe([1.0, 14.0], [[(10, 19), (15, 34)]]) == "S1 88, S0 13"
  expect describe([0.0, 1.0, 2.0, 1.0]) == "S2 50, S1 25, S3 25, S0 0"
}

test "a lone name has no share, and nor do species that are never met" {
  expect describe([5.0]) == "S0"
  expect describe([0.0, 0.0], [[(1, 9), (1, 2)]]) == "S0, S1"
}

test "weights that agree to twelve digits are tied, and others aren't" {
  expect describe([0.3, 0.1], [[(1, 3), (1, 1)]]) == "S0 50, S1 50"
  expect describe([1.0, 1.0 + 1e-13]) == "S0 50, S1 50"
  expect describe([1.0, 1.0 + 1e-11]) == "S1 50, S0 50"
}

test "species that are too rare for a float are still in order" {
  wide: (Reading, Reading) = (0, 100_000_000_000_000_000)
  observed: List<List<(Reading, Reading)>> = List.filled(40, [wide, wide, wide, (0, 0)])
  expect describe([0.0, 1e-300, 2e-300, 1e18], observed) == "S3 100, S2 0, S1 0, S0 0"
}

test "a share of just P% is sure enough, in any unit and after any number of wide ranges" {
  (unit, count) = (each(1e-300, 0.1, 1e15), each(0, 1000))
  wide = 300_000_000_000_000_007
  observed: List<List<(Reading, Reading)>> = List.filled(count, [(0, wide), (1, wide + 1)])
  for sureness in 51..=99 {
    frequencies = [F64(100 - sureness) * unit, F64(sureness) * unit]
    var shares = shares_of(weights_for(frequencies, observed)) else panic("they're both met")
    expect is_sure_enough(shares, sureness)
    for edit share in shares { share *= 1.0 - 1e-11 }
    expect not is_sure_enough(shares, sureness)
  }
}
