// Finds the trait that's best to observe next, by dynamic programming over states.
//
// A key pays for a trait once, and knowing more never makes the rest dearer. So some cheapest key
// asks all that it can about a trait as soon as it has paid for it, and only the order of the
// traits has to be searched.
import ./chart { Chart }
import ./key { Key }
import ./odds { Odds, State }
import ./position { Position }

// The lowest expected cost from a state on, and the trait to start with, unless it's an ending.
data Solution { cost: F64, first_trait: Size? }

type Search { odds: Odds, costs: List<F64>, solutions: Map<State, Solution> = Map() }

fn Search.new(chart: Chart) -> Search {
  Search { odds: Odds(chart), costs: chart.traits.map(column => column.cost) }
}

fn Search.solve(edit self, state: State) -> Solution {
  if @solutions.get(state) is some(known) { return known }

  shares = @odds.shares(state)
  var best = Solution { cost: 0.0, first_trait: none }
  for t in 0..@costs.size {
    if not @odds.is_open(state, t) { continue }
    var cost = @costs[t]
    for outcome in @odds.outcomes(state, shares, t) {
      cost += outcome.chance * @solve(outcome.state).cost
    }

    if best.first_trait is none or cost < best.cost { best = Solution { cost, first_trait: t } }
  }

  @solutions[state] = best
  best
}

pub data Cheapest { key: Key, expected_cost: F64 }

pub fn cheapest_key(chart: Chart) -> Cheapest {
  var search = Search(chart)
  expected_cost = search.solve(search.odds.state_at(Position.start(chart))).cost
  built = key.build(chart, position => {
    search.solve(search.odds.state_at(position)).first_trait else panic("a trait is open")
  })

  Cheapest { key: built, expected_cost }
}
