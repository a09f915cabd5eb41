// Charts for the tests of several modules.
import ./chart { Chart, Range, Reading, Species, Trait }

// Makes a chart from each trait's ranges.
pub fn chart_of(columns: [List<(Reading, Reading)>]) -> Chart {
  Chart {
    species: columns[0].map(_ => Species { name: "species", frequency: 1.0 }),
    traits: columns.map(column => Trait {
      name: "length",
      cost: 1.0,
      kind: :measurement(0),
      ranges: column.map(((low, high)) => Range { low, high }),
    }),
  }
}
