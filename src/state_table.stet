// What the search for --sure knows of each state that it has met. States with the same members and
// the same label share an entry.
//
// That search may visit nearly every state, so the table finds an entry by a number. If each of the
// chart's traits can have a bit, the number comes from those of the observed traits, and the state
// needn't be built. Otherwise the labels are numbered as they turn up.
import ./label { Label, Role }
import ./odds { Members, State }
import ./sure { Sureness }
import ./survey { Survey }
import ./work { Work, never_ran_out }

// An Estimate without its first trait, since the table holds millions of these.
pub data Known { cost: F64, is_solved: Bool }

const stopped = Known { cost: 0.0, is_solved: true }

// What's known of a state before it's searched. One that has no shares is never reached, and adds
// nothing to the cost.
pub fn first_estimate(survey: Survey, sureness: Sureness, state: State, edit work: Work) -> Known {
  proved require state.is_for(survey.chart())
  claim if succeeds { never_ran_out() }

  work.keep(:sure_state, 0)
  shares = sure.shares_in(survey.odds, state, edit work) else return stopped
  if sure.is_sure_enough(shares, sureness) { return stopped }
  cost = survey.bound.until_sure(survey.odds, state, shares, sureness, edit work)
  Known { cost, is_solved: false }
}

type TraitBits = u64

pub const most_bits = 64

fn has_bits(survey: Survey) -> Bool { survey.costs.size <= most_bits }

fn bits_of(traits: [Size]) -> TraitBits {
  proved require every t in traits { t < most_bits }

  var bits: TraitBits = 0
  for t in traits { bits |= u64(1) << t }
  bits
}

fn bits_in(survey: Survey, state: State) -> TraitBits? {
  proved require state.is_for(survey.chart())

  if has_bits(survey) { bits_of(state.observed) } else { none }
}

// The states that have the same members, by their numbers. If the chart's traits have bits, those
// in which the members differ are in `differing`, and `same_role` has each set of them that share a
// role.
type Group {
  differing: TraitBits = 0,
  same_role: List<TraitBits> = [],
  states: Map<u64, Known> = Map(),
}

fn Group.new(survey: Survey, members: Members, edit work: Work) -> Group {
  proved require State { members, observed: [] }.is_for(survey.chart())
  claim if succeeds { never_ran_out() }

  work.keep(:group, 0)
  if not has_bits(survey) { return Group {} }
  work.spend(:check_trait, 0, times: survey.costs.size)
  differing = survey.odds.differing_traits(members)
  work.spend(:group_trait, 0, times: differing.size)
  var by_role = Map<Role, TraitBits>()
  for t in differing {
    by_role.get_or_insert(survey.roles.of(t, members), 0) |= bits_of([t])
  }

  same_role = by_role.values().filter(traits => traits.count_ones() > 1)
  work.keep(:same_role, same_role.size)
  Group { differing: bits_of(differing), same_role }
}

// States have the same label if they observed as many traits of each role. So this gives them the
// same bits, as if they had observed the first ones.
fn Group.number_for(self, observed: TraitBits) -> u64 {
  var number = observed & @differing
  for traits in @same_role {
    var unobserved = traits
    for _ in 0..(observed & traits).count_ones() { unobserved &= unobserved -% 1 }
    number = (number | traits) & ~unobserved
  }

  number
}

type Labels { numbers: Map<Label, u64> = Map() }

fn Labels.number_for(edit self, survey: Survey, state: State, edit work: Work) -> u64 {
  proved require state.is_for(survey.chart())
  claim if succeeds { never_ran_out() }

  work.spend(:look_up_label, state.observed.size)
  label = survey.roles.label(state)
  if @numbers.get(label) is some(number) { return number }
  work.keep(:state, label.size)
  number = u64(@numbers.size)
  @numbers[label] = number
  number
}

pub type StateTable { groups: Map<Members, Group>, labels: Labels }

pub fn StateTable.new() -> StateTable { StateTable { groups: Map(), labels: Labels {} } }

// Where a state's entry is, or will be.
pub type Place { pub readonly members: Members, number: u64 }

// Returns the state's place, and what's known of it.
pub fn StateTable.find(
  edit self,
  survey: Survey,
  state: State,
  edit work: Work,
) -> (Place, Known?) {
  proved require state.is_for(survey.chart())
  claim if succeeds { result.0.members == state.members and never_ran_out() }

  members = state.members
  edit group = @groups.get_or_insert_by(members, () => Group(survey, members, edit work))
  number = match bits_in(survey, state) {
    some(bits) => group.number_for(bits)
    none => @labels.number_for(survey, state, edit work)
  }

  (Place { members, number }, group.states.get(number))
}

pub fn StateTable.put(edit self, survey: Survey, place: Place, known: Known, edit work: Work) {
  proved require State { members: place.members, observed: [] }.is_for(survey.chart())
  claim if succeeds { never_ran_out() }

  Place { members, number } = place
  edit group = @groups.get_or_insert_by(members, () => Group(survey, members, edit work))
  group.states[number] = known
}

// An observation that could be made in a state. All of its results have observed the same traits,
// so their bits are worked out only once.
pub type Observation {
  pub readonly state: read State,
  pub readonly trait_index: Size,
  bits: TraitBits?,
}

pub fn Observation.new(survey: Survey, state: State, t: Size) -> Observation {
  proved require state.is_for(survey.chart()) and t < survey.costs.size
  claim identical(result.state, state) and result.trait_index == t

  Observation {
    state,
    trait_index: t,
    bits: bits_in(survey, state).map(bits => bits | bits_of([t])),
  }
}

// Returns what's known of the state in which the observation leaves these members, and adds it if
// it's new.
pub inline fn StateTable.known_after(
  edit self,
  survey: Survey,
  sureness: Sureness,
  observation: Observation,
  members: Members,
  edit work: Work,
) -> Known {
  proved require observation.state.is_for(survey.chart())
  proved require observation.state.has_open(survey.chart(), observation.trait_index)
  proved require members != 0 and (members & ~observation.state.members) == 0
  claim if succeeds { never_ran_out() }

  Observation { state, trait_index: t, bits } = observation
  work.spend(:look_up_result, 0)
  edit group = @groups.get_or_insert_by(members, () => Group(survey, members, edit work))
  number = match bits {
    some(observed) => group.number_for(observed)
    none => @labels.number_for(survey, survey.odds.state_after(state, t, members), edit work)
  }

  group.states.get_or_insert_by(number, () => {
    first_estimate(survey, sureness, survey.odds.state_after(state, t, members), edit work)
  })
}
