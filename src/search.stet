// Finds the cheapest key, by branch and bound over states, remembering what it learns of each.
//
// A key pays for a trait once, and knowing more never makes the rest dearer. So some cheapest key
// asks all that it can about a trait as soon as it has paid for it, and only the order of the
// traits has to be searched.
import ./chart { Chart }
import ./clues { no_clues }
import ./ending { Name }
import ./estimate { Budget, Cheapest, Contest, Estimate, at_end, exhausts }
import ./key { Chooser }
import ./label { Label }
import ./odds { Members, Outcome, PerSpecies, Shape, State }
import ./position { Position }
import ./survey { Survey }
import ./work { Work, never_ran_out }

// A trait to observe next, and where that may lead. Each `at_least` is a lower bound on the cost.
data Choice { trait_index: Size, at_least: F64, branches: List<Branch> }
data Branch { outcome: Outcome, at_least: F64 }

// Whether it observes an open trait, and leaves fewer open.
spec fn Choice.is_for(self, chart: Chart, state: State) -> Bool {
  state.has_open(chart, @trait_index) and every branch in @branches {
    branch.outcome.state.is_for(chart)
      and branch.outcome.state.open_count(chart) < state.open_count(chart)
  }
}

pub type Search {
  pub readonly survey: read Survey,
  estimates: Map<(Members, Label), Estimate> = Map(),
}

pub fn Search.new(survey: Survey) -> Search {
  claim identical(result.survey, survey)

  Search { survey }
}

fn Search.estimate(edit self, state: State, edit work: Work) -> Estimate {
  proved require state.is_for(@chart())
  claim identical(@survey, old @survey)
  claim if succeeds { never_ran_out() }

  if state.members.count_ones() == 1 { return at_end }
  work.spend(:look_up_label, state.observed.size)
  place = (state.members, @survey.roles.label(state))
  if @estimates.get(place) is some(known) { return known }
  work.keep(:state, place.1.size)
  first = Estimate { cost: @survey.bound.at(@survey.odds, state, edit work) }
  @estimates[place] = first
  first
}

fn Search.choice(
  edit self,
  state: State,
  shares: PerSpecies,
  t: Size,
  budget: Budget,
  edit work: Work,
) -> Choice {
  proved require state.is_for(@chart()) and state.has_open(@chart(), t)
  claim identical(@survey, old @survey)
  claim if succeeds { result.is_for(@chart(), state) }

  var choice = Choice { trait_index: t, at_least: @survey.costs[t], branches: [] }

  // This one won't be tried, so its branches aren't needed.
  if exhausts(choice.at_least, budget) { return choice }

  work.spend(:try_trait, state.members.count_ones())
  for outcome in take @survey.odds.outcomes(state, shares, t) {
    at_least = @estimate(outcome.state, edit work).cost
    choice.at_least += outcome.chance * at_least
    choice.branches.push(Branch { outcome, at_least })
  }

  choice
}

// Returns the cheapest open trait of each shape. A key that began with another could swap the two
// throughout, and so pay for the cheaper one always and for the dearer one only sometimes.
fn Search.traits_to_try(self, state: State, edit work: Work) -> List<Size> {
  proved require state.is_for(@chart())
  claim if succeeds {
    every t in result { state.has_open(@chart(), t) }
  }

  claim if succeeds and result.is_empty() { at_end.is_for(@chart(), state) }

  work.spend(:check_trait, state.observed.size, times: @survey.costs.size)
  var cheapest = Map<Shape, Size>()
  for t, cost in @survey.costs {
    invariant every _, kept in cheapest { state.has_open(@chart(), kept) }

    if not @survey.odds.is_open(state, t) { continue }
    work.spend(:shape_trait, state.members.count_ones())
    edit kept = cheapest.get_or_insert(@survey.odds.shape(state, t), t)
    if cost < @survey.costs[kept] { kept = t }
  }

  cheapest.values().sorted()
}

// Returns the choices that are worth comparing, with the most promising first.
fn Search.choices(edit self, state: State, budget: Budget, edit work: Work) -> List<Choice> {
  proved require state.is_for(@chart())
  claim identical(@survey, old @survey)
  claim if succeeds {
    every choice in result { choice.is_for(@chart(), state) }
  }

  claim if succeeds and result.is_empty() { at_end.is_for(@chart(), state) }
  claim if succeeds { never_ran_out() }

  shares = @survey.odds.shares(state)
  var choices = List<Choice>()
  for t in @traits_to_try(state, edit work) {
    choice = @choice(state, shares, t, budget, edit work)

    // Nothing is lost by observing a free trait at once.
    if @survey.costs[t] == 0.0 { return [choice] }
    choices.push(choice)
  }

  choices.sort_by(choice => choice.at_least)
  choices
}

// A state's choices stay in memory while the states below it are solved.
fn hold_branches(choices: [Choice], edit work: Work) {
  claim if succeeds { never_ran_out() }

  for choice in choices {
    for branch in choice.branches { work.hold(:branch, branch.outcome.state.observed.size) }
  }
}

// Solves a choice's branches one by one, and gives up once it's sure to cost the whole budget.
fn Search.evaluate(
  edit self,
  choice: Choice,
  budget: Budget,
  state: ProofOnly<State>,
  edit work: Work,
) -> Estimate {
  proved require choice.is_for(@chart(), state)
  decreases (state.open_count(@chart()), 0)
  claim identical(@survey, old @survey)
  claim if succeeds { result.is_for(@chart(), state) }
  claim if succeeds { budget is not none or result.is_solved }
  claim if succeeds { never_ran_out() }

  var cost = choice.at_least
  for branch in choice.branches {
    if exhausts(cost, budget) { break }
    chance = branch.outcome.chance
    found = @solve(
      branch.outcome.state,
      budget.map(limit => branch.at_least + (limit - cost) / chance),
      edit work,
    )
    cost += chance * (found.cost - branch.at_least)
    if not found.is_solved { return Estimate { cost } }
  }

  if exhausts(cost, budget) { return Estimate { cost } }
  Estimate { cost, is_solved: true, first_trait: choice.trait_index }
}

// Finds the best trait to observe next, unless the state can't be done for less than the budget.
// It's known to cost `at_least`. With `simd`, it can use a newer processor's instructions.
simd fn Search.best_start(
  edit self,
  state: State,
  at_least: F64,
  budget: Budget,
  edit work: Work,
) -> Estimate {
  proved require state.is_for(@chart())
  decreases (state.open_count(@chart()), 1)
  claim identical(@survey, old @survey)
  claim if succeeds { result.is_for(@chart(), state) }
  claim if succeeds { budget is not none or result.is_solved }
  claim if succeeds { never_ran_out() }

  choices = @choices(state, budget, edit work)
  mark = work.mark()
  hold_branches(choices, edit work)
  var contest = Contest(choices.size, budget)
  for at, choice in choices {
    invariant never_ran_out()
    invariant identical(@survey, old @survey) and contest.best.is_for(@chart(), state)
    invariant budget is not none
      or contest.best.is_solved
      or (at == 0 and contest.to_beat is none and choices.size > 0)

    if exhausts(at_least, contest.to_beat) { break }
    contest.enter(@evaluate(choice, contest.to_beat, proof_only(state), edit work))
  }

  work.release(since: mark)
  contest.best
}

// Solves the state, unless it finds that it can't be done for less than the budget. The first trait
// may be that of another state with the same label.
fn Search.solve(edit self, state: State, budget: Budget, edit work: Work) -> Estimate {
  proved require state.is_for(@chart())
  decreases (state.open_count(@chart()), 2)
  claim identical(@survey, old @survey)
  claim if succeeds { budget is not none or result.is_solved }
  claim if succeeds { never_ran_out() }

  known = @estimate(state, edit work)
  if known.is_solved or exhausts(known.cost, budget) { return known }

  best = @best_start(state, known.cost, budget, edit work)
  @estimates[(state.members, @survey.roles.label(state))] = best
  best
}

pub fn Search.solve_at(edit self, position: Position, edit work: Work) -> Estimate {
  proved require position.is_for(@chart()) and position.trait_in_hand() is none
  claim identical(@survey, old @survey)
  claim if succeeds {
    result.is_solved and result.is_for(@chart(), @survey.odds.state_at(position))
  }

  state = @survey.odds.state_at(position)
  known = @solve(state, none, edit work)

  // Another state's first trait is just as good here, unless this one has observed it.
  if known.first_trait is some(t) and position.is_open.get(t) == true { return known }
  @best_start(state, known.cost, none, edit work)
}

Search is Chooser {
  spec fn chart(self) -> Chart { @survey.chart() }

  spec fn is_full(self) -> Bool { true }

  fn choose(edit self, position: Position, edit work: Work) -> Size? {
    @solve_at(position, edit work).first_trait
  }

  fn names_at(self, position: Position, edit _work: Work) -> List<Name> {
    ending.without_shares(position.candidates)
  }
}

pub fn cheapest_key(chart: Chart, edit work: Work) -> Cheapest {
  claim never panics except ["deep recursion"]
  claim terminates
  claim if succeeds { result.key.is_for(chart) and result.key.is_exact(chart) }
  claim if succeeds {
    key.wastes_nothing(chart, result.key.couplets, result.key.start, no_clues(chart))
  }

  claim if succeeds { never_ran_out() }

  survey = Survey(chart)
  var search = Search(survey)
  built = key.build(chart, edit search, edit work)
  Cheapest { key: built, expected_cost: search.solve_at(Position.start(chart), edit work).cost }
}
