test "a missing part takes one spare, and a wrong part two" {
  (missing, wrong) = (each(0..4), each(0..4))
  scheme = Scheme(Range(-1_000_000, 1_000_000), 8, Faults { missing, wrong })
  expect scheme.moduli.size == 3 + missing + 2 * wrong
}

test "the largest modulus uses the whole width" {
  bits = each(4..63)
  expect Scheme(Range(0, 99), bits, Faults { wrong: 1 }).moduli.last() == 1 << bits
}

test "parts of 63 bits or more get the largest moduli that an Int holds" {
  scheme = Scheme(Range(0, 99), each(63, 64, 1000), Faults { missing: 1 })
  expect scheme.moduli == [Int.max_value() - 1, Int.max_value()]
}

test "only the size of the range matters, and not where it lies" {
  expect Scheme(Range(1_000_000, 1_000_255), 8, Faults {}).moduli == [256]
}

expect Scheme(Range(0, 1_000_000), 3, Faults {}) fails :parts_too_narrow
expect Scheme(Range(0, 1), 8, Faults { wrong: 27 }) fails :parts_too_narrow
