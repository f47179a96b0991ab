import remainders {
  Damage, Encoded, Faults, Range, Refusal, Scheme, Slot, read_shares, write_shares,
}
import ./samples {
  Spoiling, byte_scheme, decoded, emptied, flipped, sample_slots, share_in, shares_of, spoiled,
  wiped, with_remainders,
}

test "a list reads back with the bounds that cover all of its numbers" {
  numbers = read_shares(byte_scheme(), sample_slots())
  expect numbers == [1000, 0, -7].map(value => Encoded(byte_scheme(), value, Range(-10, 5000)))
  expect numbers.map(number => number.decode()) == [decoded(1000), decoded(0), decoded(-7)]
}

expect read_shares(byte_scheme(), write_shares(byte_scheme(), [])) == []

test "a spoiled share holds 0, and is named as wrong even where that's right" {
  slots = spoiled(emptied(sample_slots(), [1]), [4], each(Spoiling.all))
  numbers = read_shares(byte_scheme(), slots)
  expect numbers[0].remainders == [36, none, 247, 241, 0, 232]
  expect numbers[0].bounds == Range(-10, 5000)
  expect numbers.map(number => number.decode())
    == [1000, 0, -7].map(value => decoded(value, [1], [4]))
  expect numbers[0].add(numbers[0]).decode() == decoded(2000, [1], [4])
  expect numbers[1].add(numbers[1]).decode() == decoded(0, [1], [])
}

test "a flipped bit harms one part of one number" {
  numbers = read_shares(byte_scheme(), flipped(sample_slots(), [(0, 0), (2, 1), (5, 2)]))
  expect numbers.map(number => number.decode())
    == [decoded(1000, [], [0]), decoded(0, [], [2]), decoded(-7, [], [5])]
}

test "a number with too many wrong parts doesn't stop the others from being read" {
  numbers = read_shares(byte_scheme(), flipped(sample_slots(), [(0, 2), (2, 2)]))
  expect numbers[0].decode() == decoded(1000) and numbers[1].decode() == decoded(0)
  expect numbers[2].decode() fails :too_many_wrong
}

test "an impossible remainder is read as it was stored, so it's named" {
  var slots = sample_slots(), share = share_in(slots, 0)
  share[share.size - 2] = 241
  slots[0] = share
  zero = read_shares(byte_scheme(), slots)[1]
  expect zero.remainders[0] == 241 and zero.decode() == decoded(0, [], [0])
}

test "wiped or swapped shares are too many wrong, unless too many are missing" {
  all_wiped = wiped(sample_slots(), [0, 1, 2, 3, 4, 5])
  var swapped = sample_slots()
  swapped.swap(2, 3)
  expect read_shares(byte_scheme(), each(all_wiped, swapped)) fails Damage.too_many_wrong
  expect read_shares(byte_scheme(), emptied(all_wiped, [0, 1])) fails Damage.too_many_missing
}

test "another count of slots is refused" {
  slots = each(copy sample_slots()[..5], sample_slots() + [none], List<Slot>())
  expect read_shares(byte_scheme(), slots) fails Refusal.needs_slot_count(6)
}

test "a stale share is outvoted wherever it is, and a tie is too many wrong" {
  index = each(0..6)
  slots = spoiled(sample_slots(), [index], :stale)
  expect read_shares(byte_scheme(), slots)[2].decode() == decoded(-7, [], [index])

  tied = spoiled(sample_slots(), [0, 1, 2], :stale)
  expect read_shares(byte_scheme(), tied) fails Damage.too_many_wrong
}

test "the count and the bounds are voted on together" {
  // Five shares give the list's count and five its bounds, but only four give both.
  var slots = sample_slots()
  slots[0] = shares_of(byte_scheme(), [1000, 0], Range(-10, 5000))[0]
  slots[1] = shares_of(byte_scheme(), [1000, 0, -7], Range(-10, 5001))[1]
  expect read_shares(byte_scheme(), slots) fails Damage.too_many_wrong
}

test "a number that was written with faults reads back with them" {
  slots = write_shares(byte_scheme(), [with_remainders([36, none, 247, 241, -3, 232])])
  expect slots[1] is none
  numbers = read_shares(byte_scheme(), slots)
  expect numbers == [with_remainders([36, none, 247, 241, 252, 232])]
  expect numbers[0].decode() == decoded(1000, [1], [4])
}

test "shares can be read with their spares divided another way" {
  numbers = read_shares(byte_scheme(Faults { missing: 3 }), emptied(sample_slots(), [0, 2, 4]))
  expect numbers.map(number => number.decode())
    == [1000, 0, -7].map(value => decoded(value, [0, 2, 4]))
}

test "shares of another range are spoiled, even with the same moduli" {
  shifted = Scheme(Range(-999_999, 1_000_001), 8, byte_scheme().faults)
  expect shifted.moduli == byte_scheme().moduli
  expect read_shares(shifted, sample_slots()) fails Damage.too_many_wrong
}

test "a share of other moduli is spoiled, even with the same range, position and size" {
  other = byte_scheme(Faults { missing: 2, wrong: 1 })
  var slots = sample_slots()
  slots[0] = shares_of(other, [1000, 0, -7], Range(-10, 5000))[0]
  expect read_shares(byte_scheme(), slots)[1].decode() == decoded(0, [], [0])
}

test "narrow parts are packed, and read back exactly" {
  scheme = Scheme(Range(0, 1000), 5, Faults { wrong: 1 })
  numbers = List.filled_by(1000, value => Encoded(scheme, value, scheme.range))
  slots = write_shares(scheme, numbers)
  expect slots.all(slot => slot is some(share) and share.size <= 689)
  expect read_shares(scheme, slots) == numbers
}

test "a number that's read has its list's bounds, which can get its square refused" {
  small = Encoded(byte_scheme(), -7, Range(-10, 10))
  alone = read_shares(byte_scheme(), write_shares(byte_scheme(), [small]))[0]
  for square in [small.mul(small), alone.mul(alone)] {
    expect square.decode() == decoded(49) and square.bounds == Range(-100, 100)
  }

  large = Encoded(byte_scheme(), 1000, Range(0, 5000))
  widened = read_shares(byte_scheme(), write_shares(byte_scheme(), [large, small]))[1]
  expect widened.mul(widened) fails :could_overflow(bounds) and bounds == Range(-50_000, 25_000_000)
}
