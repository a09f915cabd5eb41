test "work can be spent to the last step, and no further" {
  var work =
    Work.of(steps: 3 * (Job.weigh_species.steps + 2 * Job.weigh_species.steps_per_item), bytes: 0)
  work.spend(:weigh_species, 2, times: 3)
  expect work.spend(:pad_line, 1) fails OutOfEffort {}
}

test "memory that's held comes back when it's released, and memory that's kept doesn't" {
  var work = Work.of(steps: 0, bytes: 2 * Record.state.bytes)
  mark = work.mark()
  work.hold(:state, 0)
  work.keep(:state, 0)
  expect work.keep(:state, 0) fails OutOfEffort {}
  expect work.hold(:state, 0) fails OutOfEffort {}

  work.release(since: mark)
  work.keep(:state, 0)
  expect work.keep(:state, 0) fails OutOfEffort {}
}

test "a job that's too large to count is given up on" {
  var work = Work(1_000_000)
  expect work.spend(:pose_question, 1 << 56, times: 1 << 56) fails OutOfEffort {}
  expect work.keep(:ending, 1 << 56) fails OutOfEffort {}
}
