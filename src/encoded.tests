import ./scheme { Faults }

// A position in a scheme of six parts.
type Place = Int where 0 <= it < 6

// Its moduli are 241, 247, 251, 253, 255 and 256.
fn byte_scheme() -> Scheme {
  Scheme(Range(-1_000_000, 1_000_000), 8, Faults { missing: 1, wrong: 1 })
}

fn with_part(number: Encoded, index: Int, part: Int?) -> Encoded {
  var remainders = copy number.remainders
  remainders[index] = part
  Encoded.from_remainders(number.scheme, remainders, number.bounds)
}

test "a number is encoded as its remainders, which are never negative" {
  expect Encoded(byte_scheme(), 1000, Range(0, 1000)).remainders == [36, 12, 247, 241, 235, 232]
  expect Encoded(byte_scheme(), -1, Range(-1, 1)).remainders == [240, 246, 250, 252, 254, 255]
}

test "a value has to be within its bounds, and those within the protected range" {
  expect Encoded(byte_scheme(), each(-1, 10), Range(0, 9)) fails :outside_bounds
  wide = each(Range(0, 1_000_001), Range(-1_000_001, 0))
  expect Encoded(byte_scheme(), 0, wide) fails :could_overflow(_)
  expect Encoded.from_remainders(byte_scheme(), [0, 0, 0, 0, 0, 0], wide) fails :could_overflow(_)
}

test "stored remainders come back as they are, but each needs a place" {
  scheme = byte_scheme()
  stored: List<Int?> = [36, none, -5, 241, 999, 232]
  expect Encoded.from_remainders(scheme, stored, scheme.range).remainders == stored
  expect Encoded.from_remainders(scheme, stored[1..], scheme.range) fails :needs_part_count(6)
}
