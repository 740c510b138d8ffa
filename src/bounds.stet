// Tells when floats can be trusted to compare a measure with a limit, in spite of their rounding.

// Where a measure of the written numbers has to lie, given what floats made of it.
pub data Bounds { low: F64, high: F64 }

pub fn Bounds.widened(self, by: F64) -> Bounds { Bounds { low: @low - by, high: @high + by } }

// These two return none if it's too close to call, or if the floats overflowed.
pub fn Bounds.are_above(self, pascals: F64) -> Bool? {
  if @low > pascals { true } else if @high < pascals { false } else { none }
}

pub fn Bounds.are_under(self, pascals: F64) -> Bool? { not (try @are_above(pascals)) }

// A bound on the error that 30 roundings can leave in numbers of this size, even if they underflow.
pub fn rounding(size: F64) -> F64 { 4e-15 * size + 1e-300 }
