// Arithmetic by one modulus.
import big { Integer }
import ./theory/coprime { are_coprime, bezout }
import ./theory/divisibility { divides }
import ./theory/euclid { Rows }
import ./moduli { Modulus }
import ./range { Operation, exact }

// Returns the remainder that's 0 or more, even for a negative value.
pub fn reduce(value: Integer, modulus: Modulus) -> Int {
  claim result == value.value().floor_mod(modulus)

  division = value.div_rem_floor(Integer.from_int(modulus)) else never
  division.remainder.to_int() else never
}

// Returns the number that leaves a remainder of 1 when it's multiplied by `n`, by Euclid's
// algorithm. There's only such a number if `n` shares no factor with the modulus.
pub fn inverse(n: Integer, modulus: Modulus) -> Int {
  claim if are_coprime(n.value(), modulus) { divides(modulus, 1 - result * n.value()) }

  // Each of the two remainders is its multiplier times `n`, give or take the modulus.
  var previous: Int = modulus, previous_multiplier: i128 = 0
  var current = reduce(n, modulus), multiplier: i128 = 1
  proof euclid.at_start(n.value(), modulus)
  prove if are_coprime(n.value(), modulus) { bezout(previous, current).divisor == 1 } by {
    coprime.multiples_add_up_to_one(n.value(), modulus)
  }

  while current > 0 {
    spec rows = Rows { previous, previous_multiplier, current, multiplier }

    invariant rows.are_for(n.value(), modulus)
    invariant -modulus <= previous_multiplier <= modulus and -modulus <= multiplier <= modulus
    invariant if are_coprime(n.value(), modulus) { bezout(previous, current).divisor == 1 }

    quotient = previous / current
    proof euclid.after_step(rows, quotient, n.value(), modulus)
    (previous, current) = (current, previous % current)
    (previous_multiplier, multiplier) = (multiplier, previous_multiplier - quotient * multiplier)
  }

  Int(previous_multiplier)
}

// Returns the remainder of the operation's result.
pub fn apply(operation: Operation, a: Int, b: Int, modulus: Modulus) -> Int {
  claim result == exact(operation, a, b).floor_mod(modulus)

  wide = match operation {
    :add => i128(a) + b
    :sub => i128(a) - b
    :mul => i128(a) * b
  }

  Int(wide % modulus).floor_mod(modulus)
}

// Whether the remainder of the operation's result can be worked out from its operands' remainders.
pub spec fn keeps_remainders(operation: Operation, modulus: Modulus) -> Bool {
  every x: Integer {
    every y: Integer {
      exact(operation, x.value().floor_mod(modulus), y.value().floor_mod(modulus))
          .floor_mod(modulus)
        == exact(operation, x.value(), y.value()).floor_mod(modulus)
    }
  }
}

pub proof fn operations_keep_remainders(operation: Operation, modulus: Modulus) {
  claim keeps_remainders(operation, modulus)
}
