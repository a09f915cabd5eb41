import ./chart { no, yes }
import ./samples { chart_of }

fn describe(odds: Odds, state: State, trait_index: Size) -> List<Text> {
  odds.outcomes(state, odds.shares(state), trait_index).map(outcome => {
    "{outcome.state.members.to_radix(2, 3)} {outcome.state.observed} {outcome.chance.to_fixed(4)}"
  })
}

test "a straddling species is divided by its readings on each side" {
  odds = Odds(chart_of([[(1, 10), (9, 12)]]))
  expect describe(odds, State { members: 0b11, observed: [] }, 0)
    == ["001 [] 0.4000", "011 [0] 0.3500", "010 [] 0.2500"]
}

test "the division carries over to the next observation" {
  odds = Odds(chart_of([[(yes, yes), (yes, no)], [(yes, yes), (no, no)]]))
  expect describe(odds, State { members: 0b11, observed: [0] }, 1)
    == ["001 [] 0.6667", "010 [] 0.3333"]
}

test "species that are never met have no share, unless only they are left" {
  var chart = chart_of([[(1, 1), (2, 2), (3, 3)]])
  chart.species[1].frequency = 0.0
  chart.species[2].frequency = 0.0
  expect describe(Odds(chart), State { members: 0b111, observed: [] }, 0) == ["001 [] 1.0000"]
  expect describe(Odds(chart), State { members: 0b110, observed: [] }, 0)
    == ["010 [] 0.5000", "100 [] 0.5000"]
}

test "many wide ranges don't overflow" {
  wide = 100_000_000_000_000_000
  odds = Odds(chart_of(List.filled(40, [(0, wide), (1, wide + 1)])))
  expect odds.shares(State { members: 0b11, observed: List.filled_by(40, t => t) })[0] == 0.5
}
