// What splitting and gathering give, and the lemmas behind their laws. Nothing here is compiled.
part of encoded

spec fn has_copy(parts: [Part], index: Int) -> Bool {
  any part in parts { part.index == index }
}

spec fn has_wrong_copy(parts: [Part], index: Int, x: Int) -> Bool {
  any part in parts { part.index == index and not part.is_right(x) }
}

// Whether the part's remainder is in its place.
spec fn Encoded.has_part(self, part: Part) -> Bool {
  @remainders.get(part.index) is some(some(remainder)) and remainder == part.remainder
}

// Whether two of the parts put different remainders in this position.
spec fn is_disputed(parts: [Part], index: Int) -> Bool {
  any a in parts {
    a.index == index and any b in parts { b.index == index and a.remainder != b.remainder }
  }
}

spec fn disputed_before(parts: [Part], end: Int) -> [Int] {
  range_list(0, end).filter(index => is_disputed(parts, index))
}

// Whether `held` is the remainder of some part in this position, or is none for want of one.
spec fn is_some_copy(held: Int?, parts: [Part], index: Int) -> Bool {
  remainder = held else return not has_copy(parts, index)
  any part in parts { part.index == index and part.remainder == remainder }
}

// Whether all the parts are of this scheme, and dispute no more positions than may be wrong.
spec fn fit_together(scheme: Scheme, parts: [Part]) -> Bool {
  every part in parts { part.scheme == scheme }
    and disputed_before(parts, scheme.moduli.size).size <= scheme.faults.wrong
}

proof fn forgetting_adds_no_fault(number: Encoded, stored: Encoded, x: Int, end: Int) {
  require 0 <= end <= number.remainders.size, not stored.has_dispute()
  require stored.scheme == number.scheme, stored.remainders == number.remainders

  spec positions = range_list(0, end)
  claim positions.filter(index => stored.is_missing(index)).size
    == positions.filter(index => number.is_missing(index)).size
  claim positions.filter(index => stored.is_wrong(index, x)).size
    <= positions.filter(index => number.is_wrong(index, x)).size

  if end > 0 { forgetting_adds_no_fault(number, stored, x, end - 1) }
}

// Two copies that disagree can't both be right.
proof fn disputed_parts_are_wrong(scheme: Scheme, parts: [Part], x: Int, end: Int) {
  require 0 <= end, every part in parts { part.scheme == scheme }
  claim disputed_before(parts, end).size
    <= range_list(0, end).filter(index => has_wrong_copy(parts, index, x)).size

  if end > 0 { disputed_parts_are_wrong(scheme, parts, x, end - 1) }
}
