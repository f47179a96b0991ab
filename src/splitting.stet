// Splits an encoded number into its parts, and gathers them again.
part of encoded

// Returns the parts that aren't missing, in order.
pub fn Encoded.parts(self) -> List<Part> {
  claim every part in result {
    part.scheme == @scheme and part.bounds == @bounds and @has_part(part)
  }

  claim every index in 0..@remainders.size {
    @is_missing(index) or any part in result { part.index == index }
  }

  claim every at in 1..result.size { result[at - 1].index < result[at].index }

  claim terminates
  claim never panics

  var parts = List<Part>()
  for index, held in @remainders {
    remainder = held else continue
    parts.push(Part(@scheme, index, remainder, @bounds) catch _ { never })
  }

  parts
}

// Gathers the parts that have arrived, in any order. The rest are missing.
//
// If copies of a part disagree, their position holds the smallest. One of them is wrong, so
// decoding this number counts that position as wrong, even if it holds the right one. It's only
// refused if more positions are disputed than may be wrong, as when two numbers were mixed.
//
// A faulty holder may have the wrong bounds too, as when it skipped a sum. So the result's bounds
// cover those of every part, and are true if any one part's are.
pub fn Encoded.from_parts(scheme: Scheme, parts: [Part]) -> Encoded fails Refusal {
  claim succeeds == fit_together(scheme, parts)
  claim if succeeds {
    result.scheme == scheme and every part in parts { result.bounds.covers(part.bounds) }
  }

  // Each remainder is one that was given for its position, and no copy there is smaller.
  claim if succeeds {
    every index, held in result.remainders { is_some_copy(held, parts, index) }
  }

  claim if succeeds {
    every part in parts {
      result.remainders[part.index] is some(held) and held <= part.remainder
    }
  }

  claim if succeeds {
    result.disputed == disputed_before(parts, scheme.moduli.size)
  }

  // Bounds that were any wider could refuse a sum that fits.
  claim if succeeds {
    if parts.is_empty() {
      result.bounds == scheme.range
    } else {
      has_ends_from(result.bounds, parts.map(part => part.bounds))
    }
  }

  claim terminates
  claim never panics

  if parts.any(part => part.scheme != scheme) { fail :different_schemes }

  (remainders, disputed) = compare_copies(parts, scheme.moduli.size)

  // Decoding can't be left to count these, since arithmetic and splitting forget them.
  if disputed.size > scheme.faults.wrong { fail :conflicting_parts(disputed[0]) }

  bounds = covering_bounds(scheme.range, parts, part => part.bounds)
  Encoded { scheme, remainders, bounds, disputed }
}

// Returns each position's smallest copy, and in order, the positions whose copies disagree.
fn compare_copies(parts: [Part], part_count: Size) -> (List<Int?>, List<Int>) {
  proved require every part in parts { part.index < part_count }
  claim result.1 == disputed_before(parts, part_count)

  var smallest = List<Int?>.filled(part_count, none), disputes = List.filled(part_count, false)
  for at, part in parts {
    invariant every index, held in smallest { is_some_copy(held, parts[..at], index) }
    invariant every index, dispute in disputes { dispute == is_disputed(parts[..at], index) }

    earlier = smallest[part.index] else part.remainder
    if earlier != part.remainder { disputes[part.index] = true }
    smallest[part.index] = min(earlier, part.remainder)
  }

  var disputed = List<Int>()
  for index, dispute in disputes {
    if dispute { disputed.push(index) }
  }

  (smallest, disputed)
}
