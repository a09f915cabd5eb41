import ./samples { chart_of }

test "a species that straddles the threshold goes down both branches" {
  chart = chart_of([[(1, 4), (3, 8), (5, 9)]])
  question = Question { trait_index: 0, threshold: 4 }
  expect Position.start(chart).after(chart, question, :at_most).candidates == [0, 1]
  expect Position.start(chart).after(chart, question, :above).candidates == [1, 2]
}

test "a trait stays open until the candidates agree on the readings that are left" {
  chart = chart_of([[(10, 20), (15, 25)], [(1, 2), (1, 2)]])
  start = Position.start(chart)
  expect start.is_open[0] and not start.is_open[1]
  expect start.trait_in_hand() is none

  first = start.question_about(chart, 0)
  expect first.threshold == 14
  long = start.after(chart, first, :above)
  expect long.trait_in_hand() == 0 and not long.is_ending()

  second = long.question_about(chart, 0)
  expect second.threshold == 20
  both = long.after(chart, second, :at_most)
  expect both.is_ending() and both.candidates == [0, 1]
}

test "a threshold splits the candidates evenly, in the middle of a gap" {
  chart = chart_of([[(-30, -25), (-20, -10), (-3, 5), (8, 9)]])
  expect Position.start(chart).question_about(chart, 0).threshold == -7
}

test "the most extreme readings can be told from their neighbors" {
  (least, most) = (any_reading.low, any_reading.high)
  chart = chart_of([[(least, most), (least + 1, most - 1)]])
  start = Position.start(chart)
  first = start.question_about(chart, 0)
  expect first.threshold == least
  expect start.after(chart, first, :above).question_about(chart, 0).threshold == most - 1
}
