// Splits an encoded number into its parts, and gathers them again.
part of encoded

// Returns the parts that aren't missing, in order.
pub fn Encoded.parts(self) -> List<Part> {
  claim every part in result {
    part.scheme == @scheme and part.bounds == @bounds and @has_part(part)
  }

  claim every index in 0..@remainders.size {
    @is_missing(index) or any part in result { part.index == index }
  }

  var parts = List<Part>()
  for index, held in @remainders {
    remainder = held else continue
    parts.push(Part(@scheme, index, remainder, @bounds) catch _ { never })
  }

  parts
}

// Gathers the parts that have arrived, in any order. The rest are missing.
//
// A faulty holder may have the wrong bounds too, as when it skipped a sum. So the result's bounds
// cover those of every part, and are true if any one part's are.
pub fn Encoded.from_parts(scheme: Scheme, parts: [Part]) -> Encoded fails Refusal {
  claim succeeds == fit_together(scheme, parts)
  claim if succeeds {
    result.scheme == scheme
      and every part in parts { result.has_part(part) and result.bounds.covers(part.bounds) }
  }

  claim if succeeds {
    every index in 0..scheme.moduli.size {
      result.is_missing(index) or any part in parts { part.index == index }
    }
  }

  if parts.any(part => part.scheme != scheme) { fail :different_schemes }
  var remainders = List<Int?>.filled(scheme.moduli.size, none)
  var bounds = if parts.is_empty() { scheme.range } else { parts[0].bounds }
  for at, part in parts {
    invariant every done in parts[..at] {
      remainders[done.index] == done.remainder and bounds.covers(done.bounds)
    }

    invariant every index, held in remainders {
      held is none or any done in parts[..at] { done.index == index }
    }

    // Two numbers' parts may have been mixed, and keeping either would quietly lose the other.
    if remainders[part.index] is some(earlier) and earlier != part.remainder {
      fail :conflicting_parts(part.index)
    }

    remainders[part.index] = part.remainder
    bounds = hull(bounds, part.bounds)
  }

  Encoded { scheme, remainders, bounds }
}

// Whether the part's remainder is in its place.
spec fn Encoded.has_part(self, part: Part) -> Bool {
  @remainders.get(part.index) is some(some(remainder)) and remainder == part.remainder
}

// Whether all the parts are of this scheme, and no two put different remainders in one place.
spec fn fit_together(scheme: Scheme, parts: [Part]) -> Bool {
  every a in parts {
    a.scheme == scheme and every b in parts { a.index != b.index or a.remainder == b.remainder }
  }
}
