// Finds the cheapest key, by branch and bound over states, remembering what it learns of each.
//
// A key pays for a trait once, and knowing more never makes the rest dearer. So some cheapest key
// asks all that it can about a trait as soon as it has paid for it, and only the order of the
// traits has to be searched.
import ./bound { Bound }
import ./chart { Chart }
import ./key { Key }
import ./odds { Odds, Outcome, PerSpecies, State }
import ./position { Position }

// Costs that differ by less than this fraction are tied. Otherwise rounding would send the search
// through every order of some equally good traits.
const tie = 1e-12

// What's known of the lowest expected cost from a state on. Until the state is solved, `cost` is a
// lower bound. After that it's the cost of starting with `first_trait`, which an ending lacks.
data Estimate { cost: F64, is_solved: Bool = false, first_trait: Size? = none }

const ending = Estimate { cost: 0.0, is_solved: true }

// A trait to observe next, and where that may lead. Each `at_least` is a lower bound on the cost.
data Choice { trait_index: Size, at_least: F64, branches: List<Branch> }
data Branch { outcome: Outcome, at_least: F64 }

type Search { odds: Odds, bound: Bound, costs: List<F64>, estimates: Map<State, Estimate> = Map() }

fn Search.new(chart: Chart) -> Search {
  odds = Odds(chart)
  Search { bound: Bound(chart, odds), odds, costs: chart.traits.map(column => column.cost) }
}

fn Search.estimate(edit self, state: State) -> Estimate {
  if state.members.count_ones() == 1 { return ending }
  if @estimates.get(state) is some(known) { return known }
  first = Estimate { cost: @bound.at(@odds, state) }
  @estimates[state] = first
  first
}

fn Search.choice(edit self, state: State, shares: PerSpecies, t: Size, budget: F64) -> Choice {
  var choice = Choice { trait_index: t, at_least: @costs[t], branches: [] }

  // This one won't be tried, so its branches aren't needed.
  if choice.at_least >= budget { return choice }

  for outcome in take @odds.outcomes(state, shares, t) {
    at_least = @estimate(outcome.state).cost
    choice.at_least += outcome.chance * at_least
    choice.branches.push(Branch { outcome, at_least })
  }

  choice
}

// Returns the choices that are worth comparing, with the most promising first.
fn Search.choices(edit self, state: State, budget: F64) -> List<Choice> {
  shares = @odds.shares(state)
  var choices = List<Choice>()
  for t in 0..@costs.size {
    if not @odds.is_open(state, t) { continue }
    choice = @choice(state, shares, t, budget)

    // Nothing is lost by observing a free trait at once.
    if @costs[t] == 0.0 { return [choice] }
    choices.push(choice)
  }

  choices.sort_by(choice => choice.at_least)
  choices
}

// Solves a choice's branches one by one, and gives up once it's sure to cost the whole budget.
fn Search.evaluate(edit self, choice: Choice, budget: F64) -> Estimate {
  var cost = choice.at_least
  for branch in choice.branches {
    if cost >= budget { break }
    chance = branch.outcome.chance
    found = @solve(branch.outcome.state, branch.at_least + (budget - cost) / chance)
    cost += chance * (found.cost - branch.at_least)
    if not found.is_solved { return Estimate { cost } }
  }

  if cost >= budget { return Estimate { cost } }
  Estimate { cost, is_solved: true, first_trait: choice.trait_index }
}

// Solves the state, unless it finds that it can't be done for less than the budget.
fn Search.solve(edit self, state: State, budget: F64) -> Estimate {
  known = @estimate(state)
  if known.is_solved or known.cost >= budget { return known }

  choices = @choices(state, budget)
  var best = if choices.is_empty() { ending } else { Estimate { cost: F64.infinity() } }
  var to_beat = budget
  for choice in choices {
    if to_beat <= known.cost { break }
    tried = @evaluate(choice, to_beat)
    if tried.is_solved {
      best = tried
      to_beat = tried.cost * (1.0 - tie)
    } else if not best.is_solved {
      best.cost = min(best.cost, tried.cost)
    }
  }

  @estimates[state] = best
  best
}

fn Search.solve_at(edit self, position: Position) -> Estimate {
  @solve(@odds.state_at(position), F64.infinity())
}

pub data Cheapest { key: Key, expected_cost: F64 }

pub fn cheapest_key(chart: Chart) -> Cheapest {
  var search = Search(chart)
  built = key.build(chart, position => {
    search.solve_at(position).first_trait else panic("a position that isn't an ending has a trait")
  })

  Cheapest { key: built, expected_cost: search.solve_at(Position.start(chart)).cost }
}
