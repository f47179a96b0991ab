// Splits an encoded number into its parts, and gathers them again.
part of encoded

// Returns the parts that aren't missing, in order.
pub fn Encoded.parts(self) -> List<Part> {
  claim every part in result {
    part.scheme == @scheme and part.bounds == @bounds and @has_part(part)
  }

  claim every index in 0..@remainders.size {
    @is_missing(index) or any part in result { part.index == index }
  }

  claim every at in 1..result.size { result[at - 1].index < result[at].index }

  claim terminates
  claim never panics

  var parts = List<Part>()
  for index, held in @remainders {
    remainder = held else continue
    parts.push(Part(@scheme, index, remainder, @bounds) catch _ { never })
  }

  parts
}

// Gathers the parts that have arrived, in any order. The rest are missing.
//
// If copies of a part disagree, their position holds the smallest. One of them is wrong, so
// decoding this number counts that position as wrong, even if it holds the right one. It's only
// refused if more positions are disputed than may be wrong, as when two numbers were mixed.
//
// A faulty holder may have the wrong bounds too, as when it skipped a sum. So the result's bounds
// cover those of every part, and are true if any one part's are.
pub fn Encoded.from_parts(scheme: Scheme, parts: [Part]) -> Encoded fails Refusal {
  claim succeeds == fit_together(scheme, parts)
  claim if succeeds {
    result.scheme == scheme and every part in parts { result.bounds.covers(part.bounds) }
  }

  // Each remainder is one that was given for its position, and no copy there is smaller.
  claim if succeeds {
    every index, held in result.remainders { is_some_copy(held, parts, index) }
  }

  claim if succeeds {
    every part in parts {
      result.remainders[part.index] is some(held) and held <= part.remainder
    }
  }

  claim if succeeds {
    result.disputed == disputed_before(parts, scheme.moduli.size)
  }

  // Bounds that were any wider could refuse a sum that fits.
  claim if succeeds {
    if parts.is_empty() {
      result.bounds == scheme.range
    } else {
      has_ends_from(result.bounds, parts)
    }
  }

  claim terminates
  claim never panics

  if parts.any(part => part.scheme != scheme) { fail :different_schemes }

  // Decoding can't be left to count these, since arithmetic and splitting forget them.
  disputed = find_disputed(parts, scheme.moduli.size)
  if disputed.size > scheme.faults.wrong { fail :conflicting_parts(disputed[0]) }

  var remainders = List<Int?>.filled(scheme.moduli.size, none)
  var bounds = if parts.is_empty() { scheme.range } else { parts[0].bounds }
  for at, part in parts {
    invariant every index, held in remainders { is_some_copy(held, parts[..at], index) }

    remainders[part.index] = min(remainders[part.index] else part.remainder, part.remainder)
    bounds = hull(bounds, part.bounds)
  }

  Encoded { scheme, remainders, bounds, disputed }
}

// Returns the positions whose copies disagree, in order.
fn find_disputed(parts: [Part], part_count: Size) -> List<Int> {
  proved require every part in parts { part.index < part_count }
  claim result == disputed_before(parts, part_count)

  var seen = List<Int?>.filled(part_count, none), disputes = List.filled(part_count, false)
  for at, part in parts {
    invariant every index, held in seen { is_some_copy(held, parts[..at], index) }
    invariant every index, dispute in disputes { dispute == is_disputed(parts[..at], index) }

    if seen[part.index] is some(earlier) and earlier != part.remainder {
      disputes[part.index] = true
    }

    seen[part.index] = part.remainder
  }

  var disputed = List<Int>()
  for index, dispute in disputes {
    if dispute { disputed.push(index) }
  }

  disputed
}

// A number that's split and gathered is just as it was, except that any dispute is forgotten. It
// takes at least one part to carry the bounds.
pub proof fn gathering_undoes_splitting(number: Encoded) {
  require any index in 0..number.remainders.size { not number.is_missing(index) }

  spec gathered = Encoded.from_parts(number.scheme, number.parts())
  claim gathered == Encoded { ..number, disputed: [] }
  claim if not number.has_dispute() { gathered == number }

  prove every index in 0..number.remainders.size {
    gathered.remainders[index] == number.remainders[index]
  }

  gathered.bounds.low.equals_by_value(number.bounds.low)
  gathered.bounds.high.equals_by_value(number.bounds.high)
}

// If all the copies can be stored as numbers below `limit`, such as 256 for a byte, so can the
// gathered remainders and the parts that they split into.
pub proof fn gathering_keeps_the_width(scheme: Scheme, parts: [Part], limit: Int) {
  require fit_together(scheme, parts), every part in parts { 0 <= part.remainder < limit }

  spec gathered = Encoded.from_parts(scheme, parts)
  claim every held in gathered.remainders {
    if held is some(remainder) { 0 <= remainder < limit }
  }

  claim every part in gathered.parts() { 0 <= part.remainder < limit }
}

// The promise holds for parts as they arrive, in any order and however often. A position counts as
// wrong if any of its copies is.
pub proof fn gathering_keeps_the_promise(scheme: Scheme, parts: [Part], x: Integer) {
  spec positions = range_list(0, scheme.moduli.size)
  spec missing = positions.filter(index => not has_copy(parts, index))
  spec wrong = positions.filter(index => has_wrong_copy(parts, index, x.value()))

  require every part in parts { part.scheme == scheme }
  require any part in parts { part.bounds.holds(x.value()) }
  require missing.size <= scheme.faults.missing, wrong.size <= scheme.faults.wrong

  spec decoded = Encoded.from_parts(scheme, parts).decode()
  claim decoded.value.value() == x.value() and decoded.missing == missing and decoded.wrong == wrong

  disputed_parts_are_wrong(scheme, parts, x.value(), scheme.moduli.size)
  gathering_counts_every_copy(scheme, parts, x.value())
}

// Within the promise, a gathered number's remainders can be stored and read back.
pub proof fn storing_keeps_the_promise(scheme: Scheme, parts: [Part], x: Integer) {
  spec positions = range_list(0, scheme.moduli.size)
  spec missing = positions.filter(index => not has_copy(parts, index))
  spec wrong = positions.filter(index => has_wrong_copy(parts, index, x.value()))

  require every part in parts { part.scheme == scheme }
  require any part in parts { part.bounds.holds(x.value()) }
  require missing.size <= scheme.faults.missing, wrong.size <= scheme.faults.wrong

  spec gathered = Encoded.from_parts(scheme, parts)
  spec stored = Encoded.from_remainders(scheme, gathered.remainders, gathered.bounds)
  claim stored.decode().value.value() == x.value()

  disputed_parts_are_wrong(scheme, parts, x.value(), scheme.moduli.size)
  gathering_counts_every_copy(scheme, parts, x.value())
  forgetting_adds_no_fault(gathered, stored, x.value(), scheme.moduli.size)
}

// Whatever the damage, and whichever number decoding tries, the faults that it counts are those of
// the copies that were given. So which copy a position holds can't change its answer or failure.
pub proof fn gathering_counts_every_copy(scheme: Scheme, parts: [Part], x: Int) {
  require fit_together(scheme, parts)

  spec positions = range_list(0, scheme.moduli.size)
  spec gathered = Encoded.from_parts(scheme, parts)
  claim gathered.missing_parts() == positions.filter(index => not has_copy(parts, index))
  claim gathered.wrong_parts(x) == positions.filter(index => has_wrong_copy(parts, index, x))

  prove every index in 0..scheme.moduli.size {
    gathered.is_missing(index) == not has_copy(parts, index)
  }

  prove every index in 0..scheme.moduli.size {
    gathered.is_wrong(index, x) == has_wrong_copy(parts, index, x)
  }
}

proof fn forgetting_adds_no_fault(number: Encoded, stored: Encoded, x: Int, end: Int) {
  require 0 <= end <= number.remainders.size, not stored.has_dispute()
  require stored.scheme == number.scheme, stored.remainders == number.remainders

  spec positions = range_list(0, end)
  claim positions.filter(index => stored.is_missing(index)).size
    == positions.filter(index => number.is_missing(index)).size
  claim positions.filter(index => stored.is_wrong(index, x)).size
    <= positions.filter(index => number.is_wrong(index, x)).size

  if end > 0 { forgetting_adds_no_fault(number, stored, x, end - 1) }
}

// Two copies that disagree can't both be right.
proof fn disputed_parts_are_wrong(scheme: Scheme, parts: [Part], x: Int, end: Int) {
  require 0 <= end, every part in parts { part.scheme == scheme }
  claim disputed_before(parts, end).size
    <= range_list(0, end).filter(index => has_wrong_copy(parts, index, x)).size

  if end > 0 { disputed_parts_are_wrong(scheme, parts, x, end - 1) }
}

spec fn has_copy(parts: [Part], index: Int) -> Bool {
  any part in parts { part.index == index }
}

spec fn has_wrong_copy(parts: [Part], index: Int, x: Int) -> Bool {
  any part in parts { part.index == index and not part.is_right(x) }
}

// Whether each end of `bounds` is that end of some part's bounds.
spec fn has_ends_from(bounds: Range, parts: [Part]) -> Bool {
  any part in parts { part.bounds.low.value() == bounds.low.value() }
    and any part in parts { part.bounds.high.value() == bounds.high.value() }
}

// Whether the part's remainder is in its place.
spec fn Encoded.has_part(self, part: Part) -> Bool {
  @remainders.get(part.index) is some(some(remainder)) and remainder == part.remainder
}

// Whether two of the parts put different remainders in this position.
spec fn is_disputed(parts: [Part], index: Int) -> Bool {
  any a in parts {
    a.index == index and any b in parts { b.index == index and a.remainder != b.remainder }
  }
}

spec fn disputed_before(parts: [Part], end: Int) -> [Int] {
  range_list(0, end).filter(index => is_disputed(parts, index))
}

// Whether `held` is the remainder of some part in this position, or is none for want of one.
spec fn is_some_copy(held: Int?, parts: [Part], index: Int) -> Bool {
  remainder = held else return not has_copy(parts, index)
  any part in parts { part.index == index and part.remainder == remainder }
}

// Whether all the parts are of this scheme, and dispute no more positions than may be wrong.
spec fn fit_together(scheme: Scheme, parts: [Part]) -> Bool {
  every part in parts { part.scheme == scheme }
    and disputed_before(parts, scheme.moduli.size).size <= scheme.faults.wrong
}
