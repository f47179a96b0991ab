import ./scheme { Faults }

fn received(remainders: [Int?]) -> Encoded {
  scheme = byte_scheme()
  Encoded.from_remainders(scheme, remainders, scheme.range)
}

test "any Int comes back, whichever two parts are missing" (value: Int) {
  all = Range(Int.min_value(), Int.max_value())
  scheme = Scheme(all, 32, Faults { missing: 2 })
  second = each(1..5)
  first = each(0..second)
  var remainders = Encoded(scheme, value, all).remainders
  (remainders[first], remainders[second]) = (none, none)
  expect Encoded.from_remainders(scheme, remainders, all).decode()
    == Decoded { value: Integer.from_int(value), missing: [first, second], wrong: [] }
}

// These are the parts of 1000.
expect received([36, 12, 247, 241, 235, 232]).decode().value.to_int() == 1000
expect received([36, none, 247, none, 235, 232]).decode() fails :too_many_missing
expect received([37, 12, 247, 241, 235, 233]).decode() fails :too_many_wrong
