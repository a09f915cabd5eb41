// A species' frequency, divided by the widths of any number of ranges.
//
// That can be far too small for a float, and a logarithm that large has fewer than twelve good
// digits after its point. So a weight keeps its power of two apart.

// It stands for `fraction * 2^exponent`. The exponent is a whole number, or -infinity for 0.
pub type Weight { fraction: F64, exponent: F64 }

pub fn Weight.new(amount: F64) -> Weight {
  (fraction, exponent) = amount.frexp()
  Weight { fraction, exponent: if amount == 0.0 { -F64.infinity() } else { F64(exponent) } }
}

pub fn Weight.divided_by(self, width: F64) -> Weight {
  (fraction, shift) = (@fraction / width).frexp()
  Weight { fraction, exponent: @exponent + F64(shift) }
}

pub fn Weight.is_zero(self) -> Bool { @fraction == 0.0 }

pub fn Weight.is_above(self, other: Weight) -> Bool {
  (@exponent, @fraction) > (other.exponent, other.fraction)
}

// Returns this weight over another, which isn't 0.
pub fn Weight.over(self, other: Weight) -> F64 {
  @fraction / other.fraction * (@exponent - other.exponent).exp2()
}
