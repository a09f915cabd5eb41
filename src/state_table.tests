import ./position { Position }
import ./samples { ample_work, chart_with_hybrids }
import ./sure_search { plain_cost }

test "two states get the same bits just when they have the same label" (seed: u32) {
  chart = chart_with_hybrids(seed)
  survey = Survey(chart)
  var work = ample_work(), plain = Map<State, F64>()
  _ = plain_cost(survey, 99, survey.odds.state_at(Position.start(chart)), edit plain)
  for members, states in plain.keys().group_by(state => state.members) {
    group = Group(survey, members, edit work)
    both =
      states.map(state => (group.number_for(bits_of(state.observed)), survey.roles.label(state)))
    count = Set.of(both).size
    expect Set.of(both.map(pair => pair.0)).size == count
    expect Set.of(both.map(pair => pair.1)).size == count
  }
}
