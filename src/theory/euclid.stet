// What stays true as Euclid's algorithm runs on a modulus and a remainder. Nothing here is
// compiled.
import ./divisibility { combination, divides, multiple }

// The last two values, each with the multiplier that makes it from the remainder.
pub spec data Rows { previous: Int, previous_multiplier: Int, current: Int, multiplier: Int }

pub spec fn first_rows(remainder: Int, modulus: Int) -> Rows {
  Rows {
    previous: modulus,
    previous_multiplier: 0,
    current: remainder.floor_mod(modulus),
    multiplier: 1,
  }
}

pub spec fn Rows.next(self, quotient: Int) -> Rows {
  Rows {
    previous: @current,
    previous_multiplier: @multiplier,
    current: @previous - quotient * @current,
    multiplier: @previous_multiplier - quotient * @multiplier,
  }
}

// The values fall, and each is its multiplier times the remainder, give or take the modulus. The
// multipliers have opposite signs, and the rows' determinant is always the modulus in size.
pub spec fn Rows.are_for(self, remainder: Int, modulus: Int) -> Bool {
  opaque

  determinant = @previous * @multiplier - @current * @previous_multiplier
  0 <= @current < @previous
    and divides(modulus, @previous - @previous_multiplier * remainder)
    and divides(modulus, @current - @multiplier * remainder)
    and if @multiplier > 0 {
      @previous_multiplier <= 0 and determinant == modulus
    } else {
      @multiplier < 0 <= @previous_multiplier and determinant == -modulus
    }
}

pub proof fn at_start(remainder: Int, modulus: Int) {
  require modulus > 0
  claim first_rows(remainder, modulus).are_for(remainder, modulus)

  multiple(modulus, 1, modulus)
  multiple(modulus, -remainder.floor_div(modulus), remainder.floor_mod(modulus) - remainder)
}

pub proof fn after_step(rows: Rows, quotient: Int, remainder: Int, modulus: Int) {
  require rows.are_for(remainder, modulus), 0 <= rows.next(quotient).current < rows.current
  claim rows.next(quotient).are_for(remainder, modulus)
  claim rows.next(quotient).multiplier != 0
    and -modulus <= rows.next(quotient).multiplier <= modulus

  next = rows.next(quotient)
  prove quotient >= 1
  previous_gap = rows.previous - rows.previous_multiplier * remainder
  gap = rows.current - rows.multiplier * remainder
  combination(modulus, previous_gap, 1, gap, -quotient, next.current - next.multiplier * remainder)
  prove if rows.multiplier > 0 { next.multiplier < 0 } else { next.multiplier > 0 }
  multiplier_is_small(next, remainder, modulus)
}

proof fn multiplier_is_small(rows: Rows, remainder: Int, modulus: Int) {
  require rows.are_for(remainder, modulus)
  claim -modulus <= rows.multiplier <= modulus
}
