// The laws of gathering that users rely on, beside the claims on `Encoded.from_parts`. Nothing here
// is compiled.
part of encoded

// A number that's split and gathered is just as it was, except that any dispute is forgotten. It
// takes at least one part to carry the bounds.
pub proof fn gathering_undoes_splitting(number: Encoded) {
  require any index in 0..number.remainders.size { not number.is_missing(index) }

  spec gathered = Encoded.from_parts(number.scheme, number.parts())
  claim gathered == Encoded { ..number, disputed: [] }
  claim if not number.has_dispute() { gathered == number }

  prove every index in 0..number.remainders.size {
    gathered.remainders[index] == number.remainders[index]
  }

  gathered.bounds.low.equals_by_value(number.bounds.low)
  gathered.bounds.high.equals_by_value(number.bounds.high)
}

// If all the copies can be stored as numbers below `limit`, such as 256 for a byte, so can the
// gathered remainders and the parts that they split into.
pub proof fn gathering_keeps_the_width(scheme: Scheme, parts: [Part], limit: Int) {
  require fit_together(scheme, parts), every part in parts { 0 <= part.remainder < limit }

  spec gathered = Encoded.from_parts(scheme, parts)
  claim every held in gathered.remainders {
    if held is some(remainder) { 0 <= remainder < limit }
  }

  claim every part in gathered.parts() { 0 <= part.remainder < limit }
}

// The promise holds for parts as they arrive, in any order and however often. A position counts as
// wrong if any of its copies is.
pub proof fn gathering_keeps_the_promise(scheme: Scheme, parts: [Part], x: Integer) {
  spec positions = range_list(0, scheme.moduli.size)
  spec missing = positions.filter(index => not has_copy(parts, index))
  spec wrong = positions.filter(index => has_wrong_copy(parts, index, x.value()))

  require every part in parts { part.scheme == scheme }
  require any part in parts { part.bounds.holds(x.value()) }
  require missing.size <= scheme.faults.missing, wrong.size <= scheme.faults.wrong

  spec decoded = Encoded.from_parts(scheme, parts).decode()
  claim decoded.value.value() == x.value() and decoded.missing == missing and decoded.wrong == wrong

  disputed_parts_are_wrong(scheme, parts, x.value(), scheme.moduli.size)
  gathering_counts_every_copy(scheme, parts, x.value())
}

// Within the promise, a gathered number's remainders can be stored and read back.
pub proof fn storing_keeps_the_promise(scheme: Scheme, parts: [Part], x: Integer) {
  spec positions = range_list(0, scheme.moduli.size)
  spec missing = positions.filter(index => not has_copy(parts, index))
  spec wrong = positions.filter(index => has_wrong_copy(parts, index, x.value()))

  require every part in parts { part.scheme == scheme }
  require any part in parts { part.bounds.holds(x.value()) }
  require missing.size <= scheme.faults.missing, wrong.size <= scheme.faults.wrong

  spec gathered = Encoded.from_parts(scheme, parts)
  spec stored = Encoded.from_remainders(scheme, gathered.remainders, gathered.bounds)
  claim stored.decode().value.value() == x.value()

  disputed_parts_are_wrong(scheme, parts, x.value(), scheme.moduli.size)
  gathering_counts_every_copy(scheme, parts, x.value())
  forgetting_adds_no_fault(gathered, stored, x.value(), scheme.moduli.size)
}

// Whatever the damage, and whichever number decoding tries, the faults that it counts are those of
// the copies that were given. So which copy a position holds can't change its answer or failure.
pub proof fn gathering_counts_every_copy(scheme: Scheme, parts: [Part], x: Int) {
  require fit_together(scheme, parts)

  spec positions = range_list(0, scheme.moduli.size)
  spec gathered = Encoded.from_parts(scheme, parts)
  claim gathered.missing_parts() == positions.filter(index => not has_copy(parts, index))
  claim gathered.wrong_parts(x) == positions.filter(index => has_wrong_copy(parts, index, x))

  prove every index in 0..scheme.moduli.size {
    gathered.is_missing(index) == not has_copy(parts, index)
  }

  prove every index in 0..scheme.moduli.size {
    gathered.is_wrong(index, x) == has_wrong_copy(parts, index, x)
  }
}
