// A species' frequency, divided by the widths of any number of ranges.
//
// That can be far too small for a float, and a logarithm that large has fewer than twelve good
// digits after its point. So a weight that gets small is magnified, and counts how often it was.

// This is 2^500, so that magnifying rounds nothing.
const magnification = 3.273390607896142e150

// No frequency is as large as 1e19.
const smallest = 1e19 / magnification

// It stands for `size / magnification^times`. `size` is at least `smallest`, unless it's 0.
pub type Weight { size: F64, times: F64 }

fn Weight.magnified(self) -> Weight {
  if @size >= smallest { return self }
  Weight { size: @size * magnification, times: @times + 1.0 }
}

pub fn Weight.new(frequency: F64) -> Weight {
  if frequency == 0.0 { return Weight { size: 0.0, times: F64.infinity() } }
  Weight { size: frequency, times: 0.0 }.magnified().magnified()
}

pub fn Weight.divided_by(self, width: F64) -> Weight {
  Weight { size: @size / width, times: @times }.magnified()
}

pub fn Weight.is_zero(self) -> Bool { @size == 0.0 }

pub fn Weight.is_above(self, other: Weight) -> Bool {
  @times < other.times or (@times == other.times and @size > other.size)
}

// Returns this weight over one that's no smaller, and isn't 0.
pub fn Weight.over(self, other: Weight) -> F64 {
  ratio = @size / other.size
  if @times == other.times or @is_zero() { return ratio }
  ratio * magnification.pow(other.times - @times)
}
