// Counts the work that's done, so that the program can give up without reading a clock.
//
// No other module can see how much is left. They only learn that it has run out, by a failure that
// goes up to main. So the effort can decide whether there's a key, but not which.

pub type Effort = Int where 1 <= it <= 1_000_000

pub data OutOfEffort {}

// A step is about a tenth of a nanosecond.
const steps_per_effort = 10_000_000_000

pub table Job   | steps: u32 | steps_per_item: u32 {
  look_up_state | 1_500      | 10
  keep_state    | 3_000      | 100
  weigh_species | 400        | 10
  check_trait   | 20         | 2
  shape_trait   | 1_000      | 200
  try_trait     | 1_000      | 500
  keep_position | 15_000     | 100
  word_text     | 3_000      | 100
  pad_line      | 1_000      | 20
}

pub unique type Work { steps_left: Size }

pub fn Work.new(effort: Effort) -> Work { Work.of_steps(effort * steps_per_effort) }

pub fn Work.of_steps(steps: Size) -> Work { Work { steps_left: steps } }

// Pays for doing a job some number of times, each on this many items.
pub fn Work.spend(edit self, job: Job, items: Size, times: Size = 1) {
  steps = i128(times) * (i128(job.steps) + i128(job.steps_per_item) * items)
  if steps > @steps_left { fail OutOfEffort {} }
  @steps_left -= Int(steps)
}
