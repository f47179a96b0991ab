// Turns a range, a part width and the faults to tolerate into moduli.
import ./moduli { Modulus, is_basis, is_enough, pick }
import ./range { Operation, Range, reach }
import ./refusal { Refusal }
import ./theory/capacity
import ./theory/choice { chosen }

// How many of a number's parts may be missing, and how many others may be wrong at the same time.
pub data Faults { missing: Size = 0, wrong: Size = 0 }

// A wrong part takes two spares: one to find it, and one to stand in for it.
pub fn Faults.spares(self) -> Int { @missing + 2 * @wrong }

pub type PartBits = Int where it >= 1

// What the two ends have to agree on. The same arguments always make the same scheme.
pub type Scheme {
  pub readonly range: Range,
  pub readonly faults: Faults,
  // One for each part, in rising order.
  pub readonly moduli: List<Modulus>,
}
  claim is_basis(@moduli)
  claim is_enough(@moduli, @faults.spares(), @range.high.value() - @range.low.value())

pub Scheme is Equal

// `range` is the protected range. It has to hold every result that you'll work out, and not just
// the numbers that you encode.
pub fn Scheme.new(range: Range, part_bits: PartBits, faults: Faults) -> Scheme fails Refusal {
  spec limit = min(1 << min(part_bits, 63), Int.max_value())
  spec spares = faults.missing + 2 * faults.wrong
  spec span = range.high.value() - range.low.value()

  claim if succeeds { result.range == range and result.faults == faults }
  claim if succeeds { fits_width(result.moduli, part_bits) }

  // It's only refused if no moduli of this width would do.
  claim every rival: List<Modulus> {
    if is_basis(rival) and fits_width(rival, part_bits) and is_enough(rival, spares, span) {
      succeeds
    }
  } by {
    capacity.prime_powers_are_enough(rival, limit, spares, span)
  }

  // The moduli depend only on the width, the number of spares and the range's size.
  claim match chosen(limit, spares, span) {
    some(expected) => succeeds and result.moduli == expected
    none => fails :parts_too_narrow
  }

  claim terminates
  claim never panics

  moduli =
    pick(largest_modulus(part_bits), faults.spares(), range.span()) else fail :parts_too_narrow

  Scheme { range, faults, moduli }
}

// Whether every remainder by these moduli fits in `part_bits` bits.
spec fn fits_width(moduli: [Modulus], part_bits: PartBits) -> Bool {
  every modulus in moduli { modulus <= 1 << min(part_bits, 63) }
}

// A modulus is an Int, so a part of 64 bits or more has room left over.
fn largest_modulus(part_bits: PartBits) -> Modulus {
  if part_bits < 63 { 1 << part_bits } else { Int.max_value() }
}

// How many parts it takes to tell the range's numbers apart. The rest are spares.
pub fn Scheme.needed_parts(self) -> Int { @moduli.size - @faults.spares() }

// Gives up `count` wrong parts, and tolerates two more missing ones for each. That takes the same
// spares, and so the same moduli.
internal fn Scheme.trade_wrong(self, count: Size) -> Scheme {
  proved require count <= @faults.wrong

  faults = Faults { missing: @faults.missing + 2 * count, wrong: @faults.wrong - count }
  Scheme { ..self, faults }
}

// Fails unless every number within `bounds` is in the protected range.
internal fn Scheme.check_protects(self, bounds: Range) fails Refusal {
  if not @range.covers(bounds) { fail :could_overflow(bounds) }
}

// Returns the bounds of an operation's result, or fails if it could leave the protected range.
internal fn Scheme.bounds_after(self, operation: Operation, a: Range, b: Range) -> Range
    fails Refusal {
  claim succeeds == @range.holds_results(operation, a, b)
  claim if succeeds { result.is_reach(operation, a, b) and @range.covers(result) }

  bounds = reach(operation, a, b)
  @check_protects(bounds)
  bounds
}
