import remainders {
  Damage, Encoded, Faults, Range, Refusal, Repaired, Scheme, Slot, Undecodable, read_shares,
  repair_shares, write_shares,
}
import ./samples {
  byte_scheme, flipped_sample, sample_slots, share_in, spoiled_samples, wiped_sample,
}

fn restored(written: [Slot], to_rewrite: [Int]) -> Repaired {
  Repaired { shares: List.filled_by(written.size, index => share_in(written, index)), to_rewrite }
}

expect repair_shares(byte_scheme(), sample_slots()) == restored(sample_slots(), [])

test "an empty slot and a spoiled share are rebuilt" {
  expect repair_shares(byte_scheme(), each(spoiled_samples())) == restored(sample_slots(), [1, 4])
}

test "more shares than may be wrong are repaired, if each number is within the promise" {
  expect repair_shares(byte_scheme(), flipped_sample([(0, 0), (2, 1), (5, 2)]))
    == restored(sample_slots(), [0, 2, 5])
}

test "repair fails at the first number that can't be decoded" {
  expect repair_shares(byte_scheme(), flipped_sample([(0, 2), (2, 2)])) fails Undecodable {
    place: 2,
    damage: :too_many_wrong,
  }

  expect repair_shares(
    byte_scheme(),
    flipped_sample([(0, 2), (2, 2), (1, 1), (3, 1)]),
  ) fails Undecodable { place: 1, damage: :too_many_wrong }
}

test "repair fails as reading does" {
  var emptied = wiped_sample()
  (emptied[0], emptied[1]) = (none, none)
  expect repair_shares(byte_scheme(), wiped_sample()) fails Damage.too_many_wrong
  expect repair_shares(byte_scheme(), emptied) fails Damage.too_many_missing
  expect repair_shares(byte_scheme(), sample_slots()[..5]) fails Refusal.needs_slot_count(6)
}

test "the shares of an empty list are rebuilt" {
  written = write_shares(byte_scheme(), [])
  var slots = copy written
  slots[0] = none
  slots[5] = sample_slots()[5]
  expect repair_shares(byte_scheme(), slots) == restored(written, [0, 5])
}

test "a flipped bit after the last remainder harms no number, but its share is to be rewritten" {
  scheme = Scheme(Range(0, 1000), 5, Faults {})
  numbers = [Encoded(scheme, 999, scheme.range)]
  written = write_shares(scheme, numbers)
  var slots = copy written, share = share_in(written, 1)
  share[share.size - 1] ^= 1
  slots[1] = share
  expect read_shares(scheme, slots) == numbers
  expect repair_shares(scheme, slots) == restored(written, [1])
}
