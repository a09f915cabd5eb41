// Finds the cheapest key, by branch and bound over states, remembering what it learns of each.
//
// A key pays for a trait once, and knowing more never makes the rest dearer. So some cheapest key
// asks all that it can about a trait as soon as it has paid for it, and only the order of the
// traits has to be searched.
import ./bound { Bound }
import ./chart { Chart }
import ./clues { no_clues }
import ./ending { Name }
import ./estimate { Budget, Cheapest, Contest, Estimate, at_end, exhausts }
import ./key { Chooser }
import ./label { Label, Roles }
import ./odds { Members, Odds, Outcome, PerSpecies, Shape, State }
import ./position { Position }
import ./work { Work, never_ran_out }

// A trait to observe next, and where that may lead. Each `at_least` is a lower bound on the cost.
data Choice { trait_index: Size, at_least: F64, branches: List<Branch> }
data Branch { outcome: Outcome, at_least: F64 }

// Whether it observes an open trait, and leaves fewer open.
spec fn Choice.is_for(self, chart: Chart, state: State) -> Bool {
  state.has_open(chart, @trait_index) and every branch in @branches {
    branch.outcome.state.is_for(chart)
      and branch.outcome.state.open_count(chart) < state.open_count(chart)
  }
}

pub type Search {
  pub readonly odds: Odds,
  pub readonly bound: Bound,
  pub readonly roles: Roles,
  pub readonly costs: List<F64>,
  estimates: Map<(Members, Label), Estimate> = Map(),
}
  claim @bound.is_for(@odds.chart) and @costs.size == @odds.chart.traits.size
  claim @roles.is_for(@odds.chart)

pub fn Search.new(chart: Chart) -> Search {
  claim identical(result.odds.chart, chart)

  odds = Odds(chart)
  costs: List<F64> = chart.traits.map(column => column.cost)
  Search { bound: Bound(chart, odds), odds, roles: Roles(chart), costs }
}

fn Search.estimate(edit self, state: State, edit work: Work) -> Estimate {
  proved require state.is_for(@odds.chart)
  claim identical(@odds, old @odds)
  claim if succeeds { never_ran_out() }

  if state.members.count_ones() == 1 { return at_end }
  work.spend(:look_up_state, state.observed.size)
  place = (state.members, @roles.label(state))
  if @estimates.get(place) is some(known) { return known }
  work.keep(:state, place.1.size)
  first = Estimate { cost: @bound.at(@odds, state, edit work) }
  @estimates[place] = first
  first
}

fn Search.choice(
  edit self,
  state: State,
  shares: PerSpecies,
  t: Size,
  budget: Budget,
  edit work: Work,
) -> Choice {
  proved require state.is_for(@odds.chart) and state.has_open(@odds.chart, t)
  claim identical(@odds, old @odds)
  claim if succeeds { result.is_for(@odds.chart, state) }

  var choice = Choice { trait_index: t, at_least: @costs[t], branches: [] }

  // This one won't be tried, so its branches aren't needed.
  if exhausts(choice.at_least, budget) { return choice }

  work.spend(:try_trait, state.members.count_ones())
  for outcome in take @odds.outcomes(state, shares, t) {
    at_least = @estimate(outcome.state, edit work).cost
    choice.at_least += outcome.chance * at_least
    choice.branches.push(Branch { outcome, at_least })
  }

  choice
}

// Returns the cheapest open trait of each shape. A key that began with another could swap the two
// throughout, and so pay for the cheaper one always and for the dearer one only sometimes.
fn Search.traits_to_try(self, state: State, edit work: Work) -> List<Size> {
  proved require state.is_for(@odds.chart)
  claim if succeeds {
    every t in result { state.has_open(@odds.chart, t) }
  }

  claim if succeeds and result.is_empty() { at_end.is_for(@odds.chart, state) }

  work.spend(:check_trait, state.observed.size, times: @costs.size)
  var cheapest = Map<Shape, Size>()
  for t, cost in @costs {
    invariant every _, kept in cheapest { state.has_open(@odds.chart, kept) }

    if not @odds.is_open(state, t) { continue }
    work.spend(:shape_trait, state.members.count_ones())
    edit kept = cheapest.get_or_insert(@odds.shape(state, t), t)
    if cost < @costs[kept] { kept = t }
  }

  cheapest.values().sorted()
}

// Returns the choices that are worth comparing, with the most promising first.
fn Search.choices(edit self, state: State, budget: Budget, edit work: Work) -> List<Choice> {
  proved require state.is_for(@odds.chart)
  claim identical(@odds, old @odds)
  claim if succeeds {
    every choice in result { choice.is_for(@odds.chart, state) }
  }

  claim if succeeds and result.is_empty() { at_end.is_for(@odds.chart, state) }
  claim if succeeds { never_ran_out() }

  shares = @odds.shares(state)
  var choices = List<Choice>()
  for t in @traits_to_try(state, edit work) {
    choice = @choice(state, shares, t, budget, edit work)

    // Nothing is lost by observing a free trait at once.
    if @costs[t] == 0.0 { return [choice] }
    choices.push(choice)
  }

  choices.sort_by(choice => choice.at_least)
  choices
}

// A state's choices stay in memory while the states below it are solved.
fn hold_branches(choices: [Choice], edit work: Work) {
  claim if succeeds { never_ran_out() }

  for choice in choices {
    for branch in choice.branches { work.hold(:branch, branch.outcome.state.observed.size) }
  }
}

// Solves a choice's branches one by one, and gives up once it's sure to cost the whole budget.
fn Search.evaluate(
  edit self,
  choice: Choice,
  budget: Budget,
  state: ProofOnly<State>,
  edit work: Work,
) -> Estimate {
  proved require choice.is_for(@odds.chart, state)
  decreases (state.open_count(@odds.chart), 0)
  claim identical(@odds, old @odds)
  claim if succeeds { result.is_for(@odds.chart, state) }
  claim if succeeds { budget is not none or result.is_solved }
  claim if succeeds { never_ran_out() }

  var cost = choice.at_least
  for branch in choice.branches {
    if exhausts(cost, budget) { break }
    chance = branch.outcome.chance
    found = @solve(
      branch.outcome.state,
      budget.map(limit => branch.at_least + (limit - cost) / chance),
      edit work,
    )
    cost += chance * (found.cost - branch.at_least)
    if not found.is_solved { return Estimate { cost } }
  }

  if exhausts(cost, budget) { return Estimate { cost } }
  Estimate { cost, is_solved: true, first_trait: choice.trait_index }
}

// Finds the best trait to observe next, unless the state can't be done for less than the budget.
// It's known to cost `at_least`.
fn Search.best_start(
  edit self,
  state: State,
  at_least: F64,
  budget: Budget,
  edit work: Work,
) -> Estimate {
  proved require state.is_for(@odds.chart)
  decreases (state.open_count(@odds.chart), 1)
  claim identical(@odds, old @odds)
  claim if succeeds { result.is_for(@odds.chart, state) }
  claim if succeeds { budget is not none or result.is_solved }
  claim if succeeds { never_ran_out() }

  choices = @choices(state, budget, edit work)
  mark = work.mark()
  hold_branches(choices, edit work)
  var contest = Contest(choices.size, budget)
  for at, choice in choices {
    invariant never_ran_out()
    invariant identical(@odds, old @odds) and contest.best.is_for(@odds.chart, state)
    invariant budget is not none
      or contest.best.is_solved
      or (at == 0 and contest.to_beat is none and choices.size > 0)

    if exhausts(at_least, contest.to_beat) { break }
    contest.enter(@evaluate(choice, contest.to_beat, proof_only(state), edit work))
  }

  work.release(since: mark)
  contest.best
}

// Solves the state, unless it finds that it can't be done for less than the budget. The first trait
// may be that of another state with the same label.
fn Search.solve(edit self, state: State, budget: Budget, edit work: Work) -> Estimate {
  proved require state.is_for(@odds.chart)
  decreases (state.open_count(@odds.chart), 2)
  claim identical(@odds, old @odds)
  claim if succeeds { budget is not none or result.is_solved }
  claim if succeeds { never_ran_out() }

  known = @estimate(state, edit work)
  if known.is_solved or exhausts(known.cost, budget) { return known }

  best = @best_start(state, known.cost, budget, edit work)
  @estimates[(state.members, @roles.label(state))] = best
  best
}

pub fn Search.solve_at(edit self, position: Position, edit work: Work) -> Estimate {
  proved require position.is_for(@odds.chart) and position.trait_in_hand() is none
  claim identical(@odds, old @odds)
  claim if succeeds {
    result.is_solved and result.is_for(@odds.chart, @odds.state_at(position))
  }

  state = @odds.state_at(position)
  known = @solve(state, none, edit work)

  // Another state's first trait is just as good here, unless this one has observed it.
  if known.first_trait is some(t) and position.is_open.get(t) == true { return known }
  @best_start(state, known.cost, none, edit work)
}

Search is Chooser {
  spec fn chart(self) -> Chart { @odds.chart }

  spec fn is_full(self) -> Bool { true }

  fn choose(edit self, position: Position, edit work: Work) -> Size? {
    @solve_at(position, edit work).first_trait
  }

  fn names_at(self, position: Position, edit _work: Work) -> List<Name> {
    ending.without_shares(position.candidates)
  }
}

pub fn cheapest_key(chart: Chart, edit work: Work) -> Cheapest {
  claim never panics except ["deep recursion"]
  claim terminates
  claim if succeeds { result.key.is_for(chart) and result.key.is_exact(chart) }
  claim if succeeds {
    key.wastes_nothing(chart, result.key.couplets, result.key.start, no_clues(chart))
  }

  claim if succeeds { never_ran_out() }

  var search = Search(chart)
  built = key.build(chart, edit search, edit work)
  Cheapest { key: built, expected_cost: search.solve_at(Position.start(chart), edit work).cost }
}
