// A number as a list of remainders, with bounds on how large it could be.
part arithmetic, decoding, decoding_proof, gathering_laws, splitting, splitting_proof

import big { Integer }
import ./congruence { Congruence }
import ./correction
import ./modular
import ./moduli { product }
import ./parts { Part }
import ./range { Operation, Range, covering_bounds, exact, has_ends_from }
import ./refusal { Refusal }
import ./scheme { Scheme }
import ./theory/coprime { are_coprime }
import ./theory/divisibility { divides }
import ./theory/euclid { Origin }
import ./theory/votes { Vote, weight }

pub type Encoded {
  pub readonly scheme: Scheme,
  // One for each of the scheme's moduli, or none where that part is missing.
  pub readonly remainders: List<Int?>,
  // What's known of the number without decoding it.
  pub readonly bounds: Range,
  // In order, the positions whose copies disagreed if this number was gathered, or whose shares
  // were spoiled if it was read. Decoding counts them as wrong. Nothing that's made from the number
  // inherits them.
  disputed: List<Int> = [],
} where remainders.size == scheme.moduli.size
  // No encoded number could be outside the protected range.
  claim @scheme.range.covers(@bounds)

// Other packages can't compare a record that has a private field without this.
pub Encoded is Equal

// Whether this number was gathered from copies that disagreed, or read with a spoiled share.
pub spec fn Encoded.has_dispute(self) -> Bool { not @disputed.is_empty() }

pub spec fn Encoded.is_disputed_at(self, index: Int) -> Bool { @disputed.has(index) }

pub spec fn Encoded.is_missing(self, index: Int) -> Bool { @remainders.get(index) is some(none) }

// Whether the part at `index` is there, and is what encoding `x` would give.
pub spec fn Encoded.is_right(self, index: Int, x: Int) -> Bool {
  @remainders.get(index) is some(some(remainder))
    and remainder == x.floor_mod(@scheme.moduli[index])
}

// Encodes a value. `bounds` says how large a number of its kind can be, such as 0 to 100 for a
// score, and arithmetic works from that. The tighter it is, the more fits in the protected range.
pub fn Encoded.new(scheme: Scheme, value: Int, bounds: Range) -> Encoded fails Refusal {
  claim succeeds == (scheme.range.covers(bounds) and bounds.holds(value))
  claim if succeeds { result.scheme == scheme and result.bounds == bounds }
  claim if succeeds { not result.has_dispute() }
  claim if succeeds {
    every index in 0..scheme.moduli.size { result.is_right(index, value) }
  }

  claim terminates
  claim never panics except ["deep recursion"]

  Encoded.from_big(scheme, Integer.from_int(value), bounds)
}

// Encodes a value of any size, as `new` does an Int.
pub fn Encoded.from_big(scheme: Scheme, value: Integer, bounds: Range) -> Encoded fails Refusal {
  claim succeeds == (scheme.range.covers(bounds) and bounds.has(value))
  claim if succeeds { result.scheme == scheme and result.bounds == bounds }
  claim if succeeds { not result.has_dispute() }
  claim if succeeds {
    every index in 0..scheme.moduli.size { result.is_right(index, value.value()) }
  }

  claim terminates
  claim never panics except ["deep recursion"]

  scheme.check_protects(bounds)
  if not bounds.has(value) { fail :outside_bounds }
  remainders = scheme.moduli.map(modulus => some(modular.reduce(value, modulus)))
  Encoded { scheme, remainders, bounds }
}

// Takes back remainders that were sent or stored, each in its own place, with none for one that's
// missing. Any Int is accepted, since one that's too large or negative is just a wrong part.
//
// `bounds` is believed. Pass those that the number had, or `scheme.range` if you only want to
// decode.
pub fn Encoded.from_remainders(scheme: Scheme, remainders: [Int?], bounds: Range) -> Encoded
    fails Refusal {
  claim succeeds == (scheme.range.covers(bounds) and remainders.size == scheme.moduli.size)
  claim if succeeds { not result.has_dispute() }
  claim if succeeds {
    result.scheme == scheme and result.remainders == remainders and result.bounds == bounds
  }

  claim terminates
  claim never panics

  scheme.check_protects(bounds)
  if remainders.size != scheme.moduli.size { fail :needs_part_count(scheme.moduli.size) }
  Encoded { scheme, remainders, bounds }
}

// Returns this number with just these positions disputed.
internal fn Encoded.with_disputes(take self, take disputed: List<Int>) -> Encoded {
  Encoded { ..self, disputed }
}
