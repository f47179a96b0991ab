// Encodes an integer as its remainders by several moduli, with spares that recover missing or wrong
// parts, even after arithmetic on the encoded form.

pub module

import ./src/range

// The integers from `low` to `high`, including both.
pub type Range = range.Range
