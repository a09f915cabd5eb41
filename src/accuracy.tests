import ./chart { no, yes }
import ./samples { ample_work, ask, chart_of, ends_at }
import ./work { OutOfEffort }

fn accuracy_of(chart: Chart, key: Key) -> Accuracy {
  var work = ample_work()
  Accuracy(chart, key, edit work)
}

test "a key with no questions is right for just its first name" {
  expect accuracy_of(chart_of([[(1, 1), (2, 2)]]), Key { couplets: [], start: ends_at([1, 0]) })
    == Accuracy { overall: 0.5, risks: [Risk { species: 0, named_first: 0.0 }] }
}

test "each answer about a measurement divides only the readings that are left" {
  // The second species has 2 readings up to 4, 2 that go on to the feature, and 4 above 6.
  var chart = chart_of([[(1, 6), (3, 10)], [(yes, yes), (yes, no)]])
  couplets = [
    ask(1, 0, ends_at([0, 1]), ends_at([1])),
    ask(0, 4, ends_at([0, 1]), :couplet(0)),
    ask(0, 6, :couplet(1), ends_at([1])),
  ]

  // A species that's never met has a figure too.
  (frequency, overall) = each((1.0, 0.8125), (0.0, 1.0))
  chart.species[1].frequency = frequency
  expect accuracy_of(chart, Key { couplets, start: :couplet(2) })
    == Accuracy { overall, risks: [Risk { species: 1, named_first: 0.625 }] }
}

test "it takes effort" {
  key = Key { couplets: [ask(0, 1, ends_at([0]), ends_at([1]))], start: :couplet(0) }
  var work = Work.of(steps: 0, bytes: 1_000_000)
  expect Accuracy(chart_of([[(1, 1), (2, 2)]]), key, edit work) fails OutOfEffort {}
}
