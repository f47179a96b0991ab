// Finds a number from a congruence that some wrong parts went into, without trying each set of
// parts in turn.
//
// Say that the parts were joined into a remainder r by a modulus n, and that e is the product of
// the wrong parts' moduli. Then e times r has the same remainder by n as e times the true number,
// since multiplying by e wipes out just the parts that are wrong. If e is small enough, Euclid's
// algorithm on n and r comes upon that multiple. This is Mandelbaum's decoder.
import big { Integer }
import ./congruence { Congruence }
import ./range { Range }
import ./theory/divisibility
import ./theory/euclid { Origin, Rows }

// Returns the number in `range` that the right parts came from, if the product of their moduli is
// more than the range's span times the product of the wrong parts' moduli. If it isn't, this could
// return any number.
pub fn best_guess(joined: Congruence, range: Range) -> Integer {
  claim every origin: Origin {
    if can_find(origin, joined, range) { result.value() == origin.value }
  }

  // The search is for a number near 0, so it looks for twice the distance from the range's middle,
  // which is whole even when the middle isn't.
  ends = range.low.add(range.high)
  remainder = joined.remainder.mul_int(2).sub(ends)
  distance = near_zero(remainder, joined.modulus.mul_int(2), range.span())
  prove every origin: Origin {
    if can_find(origin, joined, range) { distance.value() == centered(origin, range).value }
  } by {
    centering_keeps_origin(origin, joined, range)
  }

  divide(distance.add(ends), Integer.from_int(2)).quotient
}

// Whether the parts came from a number in the range, and the right ones weigh enough to find it.
pub spec fn can_find(origin: Origin, joined: Congruence, range: Range) -> Bool {
  origin.explains(joined.remainder.value(), joined.modulus.value())
    and range.holds(origin.value)
    and origin.right > (range.high.value() - range.low.value()) * origin.wrong
}

// A row of Euclid's algorithm. `value` is `multiplier` times the remainder that it began with, give
// or take the modulus.
type Row { value: Integer, multiplier: Integer }

// Does what `best_guess` does, for a number that's at most `radius` from 0.
fn near_zero(remainder: Integer, modulus: Integer, radius: Integer) -> Integer {
  proved require modulus.value() > 0, radius.value() >= 0
  claim every origin: Origin {
    if origin.explains(remainder.value(), modulus.value()) and origin.stands_out(radius.value()) {
      result.value() == origin.value
    }
  }

  var previous = Row { value: modulus, multiplier: Integer.from_int(0) }
  var current = Row { value: divide(remainder, modulus).remainder, multiplier: Integer.from_int(1) }
  while current.value.compare(radius.mul(current.multiplier.abs())) > 0 {
    spec rows = rows_of(previous, current)

    invariant rows.are_for(remainder.value(), modulus.value()) and rows.multiplier != 0

    // No earlier ratio was within the radius.
    invariant rows.previous
      > radius.value() * max(rows.previous_multiplier, -rows.previous_multiplier)
    decreases rows.current

    division = divide(previous.value, current.value)
    multiplier = previous.multiplier.sub(division.quotient.mul(current.multiplier))
    proof euclid.after_step(rows, division.quotient.value(), remainder.value(), modulus.value())
    previous = replace(edit current, Row { value: division.remainder, multiplier })
  }

  ratio = divide(current.value, current.multiplier)
  prove every origin: Origin {
    if origin.explains(remainder.value(), modulus.value()) and origin.stands_out(radius.value()) {
      ratio.quotient.value() == origin.value
    }
  } by {
    last = rows_of(previous, current)
    euclid.first_small_ratio(last, origin, remainder.value(), modulus.value(), radius.value())
    quotient_of_multiple(
      origin.value,
      last.multiplier,
      ratio.quotient.value(),
      ratio.remainder.value(),
    )
  }

  ratio.quotient
}

// Divides, rounding down.
fn divide(n: Integer, divisor: Integer) -> big.Division {
  proved require divisor.value() != 0

  n.div_rem_floor(divisor) else never
}

spec fn rows_of(previous: Row, current: Row) -> Rows {
  Rows {
    previous: previous.value.value(),
    previous_multiplier: previous.multiplier.value(),
    current: current.value.value(),
    multiplier: current.multiplier.value(),
  }
}

spec fn centered(origin: Origin, range: Range) -> Origin {
  ends = range.low.value() + range.high.value()
  Origin { ..origin, value: 2 * origin.value - ends, right: 2 * origin.right }
}

proof fn centering_keeps_origin(origin: Origin, joined: Congruence, range: Range) {
  require can_find(origin, joined, range)

  spec remainder = joined.remainder.value() * 2 - (range.low.value() + range.high.value())
  claim centered(origin, range).explains(remainder, joined.modulus.value() * 2)
  claim centered(origin, range).stands_out(range.high.value() - range.low.value())
}

proof fn quotient_of_multiple(times: Int, divisor: Int, quotient: Int, remainder: Int) {
  require quotient * divisor + remainder == divisor * times
  require 0 <= remainder < divisor or divisor < remainder <= 0
  claim quotient == times
}
