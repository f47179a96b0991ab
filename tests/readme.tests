import remainders { Encoded, Faults, Range, Scheme, read_shares, repair_shares, write_shares }

test "the example in README.md" {
  // Results of up to a million either way, in 8-bit parts. One may be missing, and another wrong.
  scheme = Scheme(Range(-1_000_000, 1_000_000), 8, Faults { missing: 1, wrong: 1 })
  expect scheme.moduli == [241, 247, 251, 253, 255, 256]

  // Each number comes with bounds, which say how large one of its kind could be.
  price = Encoded(scheme, 1250, Range(0, 5000))
  total = price.mul(Encoded(scheme, 3, Range(0, 100)))
  expect total.bounds == Range(0, 500_000)

  var received = copy total.remainders
  received[1] = none
  received[4] = 7
  decoded = Encoded.from_remainders(scheme, received, total.bounds).decode()
  expect decoded.value.to_int() == 3750 and decoded.missing == [1] and decoded.wrong == [4]

  // This could reach 25 million, so it's refused.
  expect price.mul(price) fails :could_overflow(_)
}

test "the example of shares in README.md" {
  scheme = Scheme(Range(-1_000_000, 1_000_000), 8, Faults { missing: 1, wrong: 1 })
  numbers = [1000, 0, -7].map(value => Encoded(scheme, value, Range(-10, 5000)))
  written = write_shares(scheme, numbers)

  // One disk is lost, and another is wiped.
  var slots = copy written
  slots[1] = none
  slots[4] = List.filled(65, u8(0))
  decoded = read_shares(scheme, slots)[0].decode()
  expect decoded.value.to_int() == 1000 and decoded.missing == [1] and decoded.wrong == [4]

  repaired = repair_shares(scheme, slots)
  expect repaired.to_rewrite == [1, 4]
  expect not repaired.is_unchecked and repaired.foreign.is_empty()

  // Keep to this order, and replace each share whole.
  for index in repaired.to_rewrite { slots[index] = repaired.shares[index] }
  expect slots == written
}
