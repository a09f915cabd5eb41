// Counts the time and the memory that the work takes, so that the program can give up without
// reading a clock. The figures were measured, and slow/default_effort.py checks them.
//
// No other module can see how much is left. They only learn that it has run out, by a failure that
// goes up to main. So the effort can decide whether there's a key, but not which.

pub type Effort = Int where 1 <= it <= 1_000_000

pub data OutOfEffort {}

// A step is about a tenth of a nanosecond.
const steps_per_effort = 10_000_000_000

// This keeps the default effort within 2 GB, with room for the chart and for what's miscounted.
const bytes_per_effort = 58_000_000

// In both tables, an item is an observed trait unless the row says otherwise.
pub table Job    | steps: u32 | steps_per_item: u32 {
  look_up_label  | 3_500      | 100
  weigh_species  | 1_600      | 250
  join_species   | 100        | 30  // for each species
  check_trait    | 95         | 1
  shape_trait    | 0          | 250  // for each species
  try_trait      | 6_000      | 100  // for each species
  look_up_result | 1_100      | 0
  group_trait    | 1_100      | 0
  share_species  | 700        | 50
  split_species  | 600        | 60   // for each species
  sort_trait     | 2_000      | 250  // for each species
  pose_question  | 15_000     | 500  // for each trait in the chart
  weigh_couplet  | 0          | 600  // for each species
  word_question  | 6_000      | 60   // for each byte
  word_name      | 0          | 90   // for each byte
  pad_line       | 0          | 4    // for each column
}

// These have to allow for the allocator, which may round a list's size up by a half.
pub table Record | bytes: u32 | bytes_per_item: u32 {
  state          | 120        | 2  // for each byte of its label
  branch         | 100        | 16
  group          | 400        | 0
  same_role      | 70         | 10  // for each set of traits that share a role
  same_shape     | 70         | 10  // for each trait of that shape
  sure_state     | 70         | 0
  position       | 420        | 1   // for each trait in the chart
  ending         | 0          | 24  // for each species
}

// `bytes_held` is the part of `bytes_left` that's in use for now.
pub unique type Work { steps_left: Size, bytes_left: Size, bytes_held: Size = 0 }

pub fn Work.new(effort: Effort) -> Work {
  Work.of(steps: effort * steps_per_effort, bytes: effort * bytes_per_effort)
}

pub fn Work.of(steps: Size, bytes: Size) -> Work { Work { steps_left: steps, bytes_left: bytes } }

// Returns the price, or fails if it's more than is left.
fn afford(price: i128, left: Int) -> Size {
  proved require price >= 0 and left <= 1 << 56
  claim fails == (price > left)
  claim if succeeds { result == price }

  if price > left { fail OutOfEffort {} }
  Size(price)
}

pub spec fn never_ran_out() -> Bool { afford never failed _ }

// Pays for doing a job some number of times, each on this many items.
pub fn Work.spend(edit self, job: Job, items: Size, times: Size = 1) {
  steps = i128(times) * (i128(job.steps) + i128(job.steps_per_item) * items)
  @steps_left -= afford(steps, @steps_left)
}

fn Work.room_for(self, record: Record, items: Size) -> Size {
  afford(i128(record.bytes) + i128(record.bytes_per_item) * items, @bytes_left - @bytes_held)
}

// Pays for a record that stays to the end.
pub fn Work.keep(edit self, record: Record, items: Size) { @bytes_left -= @room_for(record, items) }

// Pays for a record until `release`.
pub fn Work.hold(edit self, record: Record, items: Size) { @bytes_held += @room_for(record, items) }

pub type Mark { bytes_held: Size }

pub fn Work.mark(self) -> Mark { Mark { bytes_held: @bytes_held } }

// Gives back all that has been held since the mark.
pub fn Work.release(edit self, since: Mark) { @bytes_held = since.bytes_held }
