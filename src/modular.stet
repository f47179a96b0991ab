// Arithmetic by one modulus.
import big { Integer }
import ./moduli { Modulus }
import ./range { Operation, exact }

// Returns the remainder that's 0 or more, even for a negative value.
pub fn reduce(value: Integer, modulus: Modulus) -> Int {
  claim result == value.value().floor_mod(modulus)

  division = value.div_rem_floor(Integer.from_int(modulus)) else never
  division.remainder.to_int() else never
}

// Returns the number that gives 1 when it's multiplied by `n`, by Euclid's algorithm. `n` mustn't
// share a factor with the modulus.
pub fn inverse(n: Int, modulus: Modulus) -> Int {
  require 0 <= n < modulus

  // Each of the two remainders is its multiplier times `n`, give or take the modulus.
  var previous: Int = modulus, previous_multiplier: i128 = 0
  var current = n, multiplier: i128 = 1
  while current > 0 {
    quotient = previous / current
    (previous, current) = (current, previous % current)
    (previous_multiplier, multiplier) = (multiplier, previous_multiplier - quotient * multiplier)
  }

  Int(previous_multiplier).floor_mod(modulus)
}

// Returns the remainder of the operation's result.
pub fn apply(operation: Operation, a: Int, b: Int, modulus: Modulus) -> Int {
  claim result == exact(operation, a, b).floor_mod(modulus)

  wide = match operation {
    :add => i128(a) + b
    :sub => i128(a) - b
    :mul => i128(a) * b
  }

  Int(wide % modulus).floor_mod(modulus)
}
