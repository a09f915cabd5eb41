// Finds the cheapest key that stops when it's sure enough.
//
// It's branch and bound over the same states as the full key's search. But an answer can leave this
// key less sure, so a free trait needn't come first, and only a weak bound holds.
import ./chart { Chart }
import ./clues { no_clues }
import ./ending { Name }
import ./estimate { Budget, Cheapest, Contest, Estimate, at_end, exhausts }
import ./key { Chooser }
import ./odds { Members, PerSpecies, Shape, State }
import ./position { Position }
import ./search { Search }
import ./state_table { Known, StateTable, Observation }
import ./sure { Sureness }
import ./survey { Survey }
import ./work { Work, never_ran_out }

// A state with no more traits than this left to observe is solved outright. That's quicker than
// coming back to it with one budget after another.
const few_traits = 12

// A result of an observation, whose state isn't solved yet.
data Branch { members: Members, chance: F64, at_least: F64 }

data Choice { at_least: F64, branches: List<Branch> }

type SureSearch {
  survey: read Survey,
  sureness: Sureness,
  states: StateTable = StateTable(),
  // The traits in which some members differ, by shape, with the cheapest first.
  by_shape: Map<Members, List<List<Size>>> = Map(),
}
  claim every _, lists in @by_shape { are_below(lists, @survey.costs.size) }

spec fn are_below(lists: [List<Size>], trait_count: Int) -> Bool {
  every traits in lists {
    every t in traits { t < trait_count }
  }
}

spec fn SureSearch.chart(self) -> Chart { @survey.chart() }

fn SureSearch.choice(
  edit self,
  state: State,
  shares: PerSpecies,
  t: Size,
  edit work: Work,
) -> Choice {
  proved require state.is_for(@chart()) and state.has_open(@chart(), t)
  claim identical(@survey, old @survey)
  claim if succeeds {
    every branch in result.branches {
      branch.members != 0 and (branch.members & ~state.members) == 0
    }
  }

  claim if succeeds { never_ran_out() }

  work.spend(:split_species, state.members.count_ones())
  observation = Observation(@survey, state, t)
  var choice = Choice { at_least: @survey.costs[t], branches: [] }
  @survey.odds.each_result(state, shares, t, (members, chance) => {
    if members.count_ones() <= 1 { return }
    known = @states.known_after(@survey, @sureness, observation, members, edit work)
    choice.at_least += chance * known.cost
    if not known.is_solved {
      choice.branches.push(Branch { members, chance, at_least: known.cost })
    }
  })

  choice
}

fn traits_by_shape(survey: Survey, state: State, edit work: Work) -> List<List<Size>> {
  proved require state.is_for(survey.chart())
  claim if succeeds { are_below(result, survey.costs.size) }
  claim if succeeds { never_ran_out() }

  differing = survey.odds.differing_traits(state.members).sorted_by(t => survey.costs[t])
  work.spend(:sort_trait, state.members.count_ones(), times: differing.size)
  var by_shape = Map<Shape, List<Size>>()
  for t in differing {
    by_shape.get_or_insert(survey.odds.shape(state, t), []).push(t)
  }

  for _, traits in by_shape { work.keep(:same_shape, traits.size) }
  by_shape.values()
}

// Returns the cheapest open trait of each shape, for the same reason as the full key's search does.
// Swapping two such traits changes no share, so the key stops in the same places.
fn SureSearch.traits_to_try(edit self, state: State, edit work: Work) -> List<Size> {
  proved require state.is_for(@chart())
  claim identical(@survey, old @survey)
  claim if succeeds {
    every t in result { state.has_open(@chart(), t) }
  }

  claim if succeeds { never_ran_out() }

  by_shape =
    @by_shape.get_or_insert_by(state.members, () => traits_by_shape(@survey, state, edit work))

  // It checks one trait of each shape, and passes over those that were observed.
  work.spend(:check_trait, state.observed.size, times: by_shape.size)
  work.spend(:check_trait, state.observed.size, times: state.observed.size)
  by_shape.filter_map(traits => traits.first_where(t => @survey.odds.is_open(state, t)))
}

// Works out the cost of observing this trait next, and gives up once it's sure to cost the whole
// budget.
fn SureSearch.evaluate(
  edit self,
  state: State,
  shares: PerSpecies,
  t: Size,
  budget: Budget,
  edit work: Work,
) -> Estimate {
  proved require state.is_for(@chart()) and state.has_open(@chart(), t)
  decreases (state.open_count(@chart()), 0)
  claim identical(@survey, old @survey)
  claim if succeeds and result.first_trait is some(first) { first == t }
  claim if succeeds { budget is not none or result.is_solved }
  claim if succeeds { never_ran_out() }

  if exhausts(@survey.costs[t], budget) { return Estimate { cost: @survey.costs[t] } }
  choice = @choice(state, shares, t, edit work)
  var cost = choice.at_least
  for Branch { members, chance, at_least } in choice.branches {
    if exhausts(cost, budget) { break }
    next = @survey.odds.state_after(state, t, members)
    found = @solve(next, budget.map(limit => at_least + (limit - cost) / chance), edit work)
    cost += chance * (found.cost - at_least)
    if not found.is_solved { return Estimate { cost } }
  }

  if exhausts(cost, budget) { return Estimate { cost } }
  Estimate { cost, is_solved: true, first_trait: t }
}

// Finds the best trait to observe next, unless the state can't be done for less than the budget.
// With `simd`, it can use a newer processor's instructions.
simd fn SureSearch.best_start(
  edit self,
  state: State,
  budget: Budget,
  edit work: Work,
) -> Estimate {
  proved require state.is_for(@chart())
  decreases (state.open_count(@chart()), 1)
  claim identical(@survey, old @survey)
  claim if succeeds and result.first_trait is some(t) { state.has_open(@chart(), t) }
  claim if succeeds { budget is not none or result.is_solved }
  claim if succeeds { never_ran_out() }

  shares = sure.shares_in(@survey.odds, state, edit work) else return at_end
  if sure.is_sure_enough(shares, @sureness) { return at_end }

  traits = @traits_to_try(state, edit work)
  mark = work.mark()
  work.hold(:branch, state.observed.size + traits.size)
  var contest = Contest(traits.size, budget)
  for at, t in traits {
    invariant never_ran_out() and identical(@survey, old @survey)
    invariant contest.best.first_trait is not some(first) or state.has_open(@chart(), first)
    invariant budget is not none
      or contest.best.is_solved
      or (at == 0 and contest.to_beat is none and traits.size > 0)

    contest.enter(@evaluate(state, shares, t, contest.to_beat, edit work))
  }

  work.release(since: mark)
  contest.best
}

// Solves the state, unless it finds that it can't be done for less than the budget.
fn SureSearch.solve(edit self, state: State, budget: Budget, edit work: Work) -> Known {
  proved require state.is_for(@chart())
  decreases (state.open_count(@chart()), 2)
  claim identical(@survey, old @survey)
  claim if succeeds { budget is not none or result.is_solved }
  claim if succeeds { never_ran_out() }

  (place, found) = @states.find(@survey, state, edit work)
  if found is some(known) and (known.is_solved or exhausts(known.cost, budget)) { return known }

  is_near_end = @survey.costs.size - state.observed.size <= few_traits
  Estimate { cost, is_solved, .. } =
    @best_start(state, if is_near_end { none } else { budget }, edit work)
  @states.put(@survey, place, Known { cost, is_solved }, edit work)
  Known { cost, is_solved }
}

type SureChooser { search: SureSearch, full: Search }
  claim identical(@search.survey, @full.survey)

SureChooser is Chooser {
  spec fn chart(self) -> Chart { @search.chart() }

  spec fn is_full(self) -> Bool { false }

  fn choose(edit self, position: Position, edit work: Work) -> Size? {
    state = @search.survey.odds.state_at(position)

    // Where no candidate is ever met there are no shares, and the key goes on as the full one does.
    if not @search.survey.odds.is_ever_met(state) {
      return @full.solve_at(position, edit work).first_trait
    }

    @search.best_start(state, none, edit work).first_trait
  }

  fn names_at(self, position: Position, edit work: Work) -> List<Name> {
    state = @search.survey.odds.state_at(position)
    work.spend(:pose_question, position.is_open.size)
    work.spend(:share_species, state.observed.size, times: position.candidates.size)
    sure.likeliest_first(position.candidates, @search.survey.odds.weights(state))
  }
}

pub fn cheapest_key(chart: Chart, sureness: Sureness, edit work: Work) -> Cheapest {
  claim never panics except ["deep recursion"]
  claim terminates
  claim if succeeds { result.key.is_for(chart) and result.key.loses_no_name(chart) }
  claim if succeeds {
    key.wastes_nothing(chart, result.key.couplets, result.key.start, no_clues(chart))
  }

  claim if succeeds { never_ran_out() }

  survey = Survey(chart)
  var chooser = SureChooser { search: SureSearch { survey, sureness }, full: Search(survey) }
  built = key.build(chart, edit chooser, edit work)
  start = survey.odds.state_at(Position.start(chart))
  Cheapest { key: built, expected_cost: chooser.search.best_start(start, none, edit work).cost }
}
