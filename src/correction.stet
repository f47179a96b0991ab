// Finds a number from a congruence that some wrong parts went into, without trying each set of
// parts in turn.
//
// Say that the parts were joined into a remainder r by a modulus n, and that e is the product of
// the wrong parts' moduli. Then e times r has the same remainder by n as e times the true number,
// since multiplying by e wipes out just the parts that are wrong. If e is small enough, Euclid's
// algorithm on n and r comes upon that multiple. This is Mandelbaum's decoder.
import big { Integer }
import ./congruence { Congruence }
import ./range { Range }

// Returns the number in `range` that the right parts came from, if the product of their moduli is
// more than the range's span times the product of the wrong parts' moduli. If it isn't, this could
// return any number.
pub fn best_guess(joined: Congruence, range: Range) -> Integer {
  // The search is for a number near 0, so it looks for twice the distance from the range's middle,
  // which is whole even when the middle isn't.
  ends = range.low.add(range.high)
  modulus = joined.modulus.mul_int(2)
  centered = joined.remainder.mul_int(2).sub(ends).div_rem_floor(modulus) else never
  near_zero(centered.remainder, modulus, range.span()).add(ends).shr(1)
}

// A row of Euclid's algorithm. `value` is `multiplier` times the remainder that it began with, give
// or take the modulus.
type Row { value: Integer, multiplier: Integer }

// Does the same for a number that's at most `radius` from 0.
fn near_zero(remainder: Integer, modulus: Integer, radius: Integer) -> Integer {
  var previous = Row { value: modulus, multiplier: Integer.from_int(0) }
  var current = Row { value: remainder, multiplier: Integer.from_int(1) }
  while current.value.compare(radius.mul(current.multiplier.abs())) > 0 {
    division = previous.value.div_rem_floor(current.value) else never
    multiplier = previous.multiplier.sub(division.quotient.mul(current.multiplier))
    previous = replace(edit current, Row { value: division.remainder, multiplier })
  }

  ratio = current.value.div_rem_floor(current.multiplier) else never
  ratio.quotient
}
