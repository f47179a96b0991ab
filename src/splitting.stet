// Splits an encoded number into its parts, and gathers them again.
part of encoded

// Returns the parts that aren't missing, in order.
pub fn Encoded.parts(self) -> List<Part> {
  claim every part in result {
    part.scheme == @scheme and part.bounds == @bounds and @has_part(part)
  }

  claim every index in 0..@remainders.size {
    @is_missing(index) or any part in result { part.index == index }
  }

  claim every at in 1..result.size { result[at - 1].index < result[at].index }

  claim terminates
  claim never panics

  var parts = List<Part>()
  for index, held in @remainders {
    remainder = held else continue
    parts.push(Part(@scheme, index, remainder, @bounds) catch _ { never })
  }

  parts
}

// Gathers the parts that have arrived, in any order. The rest are missing.
//
// A faulty holder may have the wrong bounds too, as when it skipped a sum. So the result's bounds
// cover those of every part, and are true if any one part's are.
pub fn Encoded.from_parts(scheme: Scheme, parts: [Part]) -> Encoded fails Refusal {
  claim succeeds == fit_together(scheme, parts)
  claim if succeeds {
    result.scheme == scheme
      and every part in parts { result.has_part(part) and result.bounds.covers(part.bounds) }
  }

  claim if succeeds {
    every index in 0..scheme.moduli.size {
      result.is_missing(index) or any part in parts { part.index == index }
    }
  }

  // Bounds that were any wider could refuse a sum that fits.
  claim if succeeds {
    if parts.is_empty() {
      result.bounds == scheme.range
    } else {
      has_ends_from(result.bounds, parts)
    }
  }

  claim terminates
  claim never panics

  if parts.any(part => part.scheme != scheme) { fail :different_schemes }
  var remainders = List<Int?>.filled(scheme.moduli.size, none)
  var bounds = if parts.is_empty() { scheme.range } else { parts[0].bounds }
  for at, part in parts {
    invariant every done in parts[..at] {
      remainders[done.index] == done.remainder and bounds.covers(done.bounds)
    }

    invariant every index, held in remainders {
      held is none or any done in parts[..at] { done.index == index }
    }

    // Two numbers' parts may have been mixed, and keeping either would quietly lose the other.
    if remainders[part.index] is some(earlier) and earlier != part.remainder {
      fail :conflicting_parts(part.index)
    }

    remainders[part.index] = part.remainder
    bounds = hull(bounds, part.bounds)
  }

  Encoded { scheme, remainders, bounds }
}

// A number that's split and gathered is just as it was, so it can go into the same operations. It
// takes at least one part to carry the bounds.
pub proof fn gathering_undoes_splitting(number: Encoded) {
  require any index in 0..number.remainders.size { not number.is_missing(index) }
  claim Encoded.from_parts(number.scheme, number.parts()) == number

  gathered = Encoded.from_parts(number.scheme, number.parts())
  prove every index in 0..number.remainders.size {
    gathered.remainders[index] == number.remainders[index]
  }

  gathered.bounds.low.equals_by_value(number.bounds.low)
  gathered.bounds.high.equals_by_value(number.bounds.high)
}

// The promise holds for parts as they arrive, in any order and however often. A position counts as
// wrong if any of its copies is.
pub proof fn gathering_keeps_the_promise(scheme: Scheme, parts: [Part], x: Integer) {
  spec positions = range_list(0, scheme.moduli.size)
  spec missing = positions.filter(index => not has_copy(parts, index))
  spec wrong = positions.filter(index => has_wrong_copy(parts, index, x.value()))

  require every part in parts { part.scheme == scheme }
  require any part in parts { part.bounds.holds(x.value()) }
  require missing.size <= scheme.faults.missing, wrong.size <= scheme.faults.wrong

  spec decoded = Encoded.from_parts(scheme, parts).decode()
  claim decoded.value.value() == x.value() and decoded.missing == missing and decoded.wrong == wrong
}

spec fn has_copy(parts: [Part], index: Int) -> Bool {
  any part in parts { part.index == index }
}

spec fn has_wrong_copy(parts: [Part], index: Int, x: Int) -> Bool {
  any part in parts { part.index == index and not part.is_right(x) }
}

// Whether each end of `bounds` is that end of some part's bounds.
spec fn has_ends_from(bounds: Range, parts: [Part]) -> Bool {
  any part in parts { part.bounds.low.value() == bounds.low.value() }
    and any part in parts { part.bounds.high.value() == bounds.high.value() }
}

// Whether the part's remainder is in its place.
spec fn Encoded.has_part(self, part: Part) -> Bool {
  @remainders.get(part.index) is some(some(remainder)) and remainder == part.remainder
}

// Whether all the parts are of this scheme, and no two put different remainders in one place.
spec fn fit_together(scheme: Scheme, parts: [Part]) -> Bool {
  every a in parts {
    a.scheme == scheme and every b in parts { a.index != b.index or a.remainder == b.remainder }
  }
}
