// Compares and rounds the figures of a key that stops when it's sure enough. Those that agree to
// twelve digits count as equal, so that 19 of 20 is 95%, whichever way the arithmetic was rounded.
import ./ending { Percent }

pub const tolerance = 1e-12

// The largest figure that counts as equal to this one.
fn at_best(figure: F64) -> F64 { figure / (1.0 - tolerance) }

pub fn reaches(figure: F64, goal: F64) -> Bool { at_best(figure) >= goal }

// Halves go up.
pub fn nearest_percent(part: F64) -> Percent {
  u8((at_best(part) * 100.0 + 0.5).floor().to_int_clamped(0, 100))
}

expect [0.0, 0.004_999_999, 0.005, 0.145, 0.994_999_999, 0.995].map(nearest_percent)
  == [0, 0, 1, 15, 99, 100]

// Writes a percentage with one decimal place, rounded down.
pub fn percent_rounded_down(part: F64) -> Text {
  "{((at_best(part) * 1000.0).floor() / 10.0).to_fixed(1)}%"
}

expect [0.0, 0.1 + 0.7, 0.799_999_999_99, 0.999_99, 1.0 - 1e-15].map(percent_rounded_down)
  == ["0.0%", "80.0%", "79.9%", "99.9%", "100.0%"]
