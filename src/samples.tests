// Charts, and the work to solve them, for the tests of several modules.
import ./chart { Chart, Range, Reading, Species, Trait }
import ./search { Cheapest }
import ./work { Work }

// Makes a chart from each trait's ranges.
pub fn chart_of(columns: [List<(Reading, Reading)>]) -> Chart {
  Chart {
    species: columns[0].map(_ => Species { name: "species", frequency: 1.0 }),
    traits: columns.map(column => Trait {
      name: "length",
      cost: 1.0,
      kind: :measurement(0),
      ranges: column.map(((low, high)) => Range { low, high }),
    }),
  }
}

pub fn ample_work() -> Work { Work(1_000_000) }

pub fn cheapest_for(chart: Chart) -> Cheapest {
  var work = ample_work()
  search.cheapest_key(chart, edit work)
}
