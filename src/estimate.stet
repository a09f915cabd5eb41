// What both searches know of a cost, how they compare two, and what they find in the end.
import ./chart { Chart }
import ./key { Key }
import ./odds { State }

// What's known of the lowest expected cost from a state on. Until the state is solved, `cost` is a
// lower bound. After that it's the cost of starting with `first_trait`, which an ending lacks.
pub data Estimate { cost: F64, is_solved: Bool = false, first_trait: Size? = none }

pub const at_end = Estimate { cost: 0.0, is_solved: true }

// Whether, if it's solved, it starts with an open trait, or else none is open.
pub spec fn Estimate.is_for(self, chart: Chart, state: State) -> Bool {
  not @is_solved or match @first_trait {
    some(t) => state.has_open(chart, t)
    none => every t in 0..chart.traits.size { not state.has_open(chart, t) }
  }
}

// A cost that the search needn't reach, since it has a key for that much. It's none, and not
// infinity, when there's no limit, so that no rounding could leave such a state unsolved.
pub type Budget = F64?

pub fn exhausts(cost: F64, budget: Budget) -> Bool { budget is some(limit) and cost >= limit }

// Costs that differ by less than this fraction are tied. Otherwise rounding would send the search
// through every order of some equally good traits.
const tie = 1e-12

// Compares the traits that could be observed next. Each is tried with `to_beat` as its budget, so
// one that's solved is the best so far, and the first of several that are tied wins. Until one is
// solved, `best` has the lowest of their bounds.
pub type Contest { pub readonly best: Estimate, pub readonly to_beat: Budget }

pub fn Contest.new(trait_count: Size, budget: Budget) -> Contest {
  best = if trait_count == 0 { at_end } else { Estimate { cost: F64.infinity() } }
  Contest { best, to_beat: budget }
}

pub fn Contest.enter(edit self, tried: Estimate) {
  if tried.is_solved {
    @best = tried
    @to_beat = tried.cost * (1.0 - tie)
  } else if not @best.is_solved and tried.cost < @best.cost {
    @best.cost = tried.cost
  }
}

pub data Cheapest { key: Key, expected_cost: F64 }
