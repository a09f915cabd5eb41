// What's worked out once about a chart, for either search to use.
import ./bound { Bound }
import ./chart { Chart }
import ./label { Roles }
import ./odds { Odds }

pub type Survey {
  pub readonly odds: Odds,
  pub readonly bound: Bound,
  pub readonly roles: Roles,
  pub readonly costs: List<F64>,
}
  claim @bound.is_for(@odds.chart) and @costs.size == @odds.chart.traits.size
  claim @roles.is_for(@odds.chart)

pub fn Survey.new(chart: Chart) -> Survey {
  claim identical(result.odds.chart, chart)

  odds = Odds(chart)
  costs: List<F64> = chart.traits.map(column => column.cost)
  Survey { bound: Bound(chart, odds), odds, roles: Roles(chart), costs }
}

pub spec fn Survey.chart(self) -> Chart { @odds.chart }
