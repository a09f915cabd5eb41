import ./chart { no, yes }
import ./samples { ample_work, ask, chart_of, ends_at }

// It stops once there are no more than `few` candidates.
type FirstOpenTrait { chart: Chart, few: Size = 0 }

FirstOpenTrait is Chooser {
  spec fn chart(self) -> Chart { @chart }

  spec fn is_full(self) -> Bool { @few == 0 }

  fn choose(edit self, position: Position, edit _work: Work) -> Size? {
    if position.candidates.size <= @few { none } else { position.is_open.find(true) }
  }

  fn names_at(self, position: Position, edit _work: Work) -> List<Name> {
    ending.without_shares(position.candidates)
  }
}

fn build_in_order(chart: Chart, few: Size = 0) -> Key {
  var chooser = FirstOpenTrait { chart, few }, work = ample_work()
  build(chart, edit chooser, edit work)
}

test "there's nothing to ask of one species, or of two that are the same" {
  expect build_in_order(chart_of([[(1, 5)]])) == Key { couplets: [], start: ends_at([0]) }
  expect build_in_order(chart_of([[(1, 5), (1, 5)]]))
    == Key { couplets: [], start: ends_at([0, 1]) }
}

test "overlapping ranges end together only where they overlap" {
  expect build_in_order(chart_of([[(10, 20), (15, 25)]])) == Key {
    couplets: [ask(0, 20, ends_at([0, 1]), ends_at([1])), ask(0, 14, ends_at([0]), :couplet(0))],
    start: :couplet(1),
  }
}

test "building a key takes time and memory, even with no search" {
  chart = chart_of([[(10, 20), (15, 25)]])
  (steps, bytes) = each((0, 1_000_000), (1_000_000, 0))
  var chooser = FirstOpenTrait { chart }, work = Work.of(steps, bytes)
  expect build(chart, edit chooser, edit work) fails OutOfEffort {}
}

test "two branches that go on in the same way share their couplets" {
  // The first two species are both left at either end of the third one's range.
  nested = chart_of([[(1, 9), (1, 9), (4, 6)], [(yes, yes), (no, no), (no, no)]])
  key = build_in_order(nested)
  expect key.couplets.count(couplet => couplet == ask(1, 0, ends_at([0]), ends_at([1]))) == 1
  expect key.couplets.size == 4
}

test "a key may stop at the start or between traits, but not partway through a measurement" {
  chart = chart_of([[(10, 20), (15, 25), (40, 50)], [(yes, yes), (no, no), (no, no)]])
  expect build_in_order(chart, few: 3) == Key { couplets: [], start: ends_at([0, 1, 2]) }
  expect build_in_order(chart, few: 2) == Key {
    couplets: [
      ask(0, 20, ends_at([0, 1]), ends_at([1])),
      ask(0, 14, ends_at([0]), :couplet(0)),
      ask(0, 32, :couplet(1), ends_at([2])),
    ],
    start: :couplet(2),
  }
}
