import crc
import remainders {
  Damage, Encoded, Faults, Range, Refusal, Repaired, Scheme, Slot, Undecodable, read_shares,
  repair_shares, write_shares,
}
import ./samples {
  byte_scheme, decoded, flipped, flipped_sample, sample_list, sample_slots, share_in,
  spoiled_samples, wiped_sample,
}

fn restored(written: [Slot], to_rewrite: [Int]) -> Repaired {
  Repaired { shares: List.filled_by(written.size, index => share_in(written, index)), to_rewrite }
}

fn wiped_at(take slots: List<Slot>, index: Int, byte: u8 = 0) -> List<Slot> {
  slots[index] = List.filled(share_in(slots, index).size, byte)
  slots
}

// A share that's sound on its own, but is of a list without the sample's last number.
fn stale_share(index: Int) -> List<u8> {
  share_in(write_shares(byte_scheme(), sample_list()[..2]), index)
}

// It has the same moduli as `byte_scheme`, and so the same shares.
fn three_missing() -> Scheme { Scheme(byte_scheme().range, 8, Faults { missing: 3 }) }

fn shares_of(scheme: Scheme, values: [Int]) -> List<Slot> {
  write_shares(scheme, values.map(value => Encoded(scheme, value, scheme.range)))
}

// The shares of the sample's values, with the whole range as their bounds.
fn originals(scheme: Scheme = byte_scheme()) -> List<Slot> { shares_of(scheme, [1000, 0, -7]) }

fn unchecked(take repaired: Repaired) -> Repaired { Repaired { ..repaired, is_unchecked: true } }

expect repair_shares(byte_scheme(), sample_slots()) == restored(sample_slots(), [])

test "an empty slot and a spoiled share are rebuilt, though only one part may be missing" {
  expect repair_shares(byte_scheme(), each(spoiled_samples())) == restored(sample_slots(), [1, 4])
}

test "more shares than may be wrong are repaired, if each number is within the promise" {
  expect repair_shares(byte_scheme(), flipped_sample([(0, 0), (2, 1), (5, 2)]))
    == restored(sample_slots(), [0, 2, 5])
}

test "repair fails at the first number that can't be decoded" {
  expect repair_shares(byte_scheme(), flipped_sample([(0, 2), (2, 2)])) fails Undecodable {
    place: 2,
    damage: :too_many_wrong,
  }

  expect repair_shares(
    byte_scheme(),
    flipped_sample([(0, 2), (2, 2), (1, 1), (3, 1)]),
  ) fails Undecodable { place: 1, damage: :too_many_wrong }
}

test "repair fails if too many shares are lost or wiped, or for another count of slots" {
  var emptied = wiped_sample()
  (emptied[0], emptied[1]) = (none, none)
  expect repair_shares(byte_scheme(), wiped_sample()) fails Damage.too_many_missing
  expect repair_shares(byte_scheme(), emptied) fails Damage.too_many_missing
  expect repair_shares(byte_scheme(), sample_slots()[..5]) fails Refusal.needs_slot_count(6)
  expect repair_shares(
    byte_scheme(),
    sample_slots() + sample_slots(),
  ) fails Refusal.needs_slot_count(6)
}

test "the shares of an empty list are rebuilt" {
  written = write_shares(byte_scheme(), [])
  var slots = copy written
  slots[0] = none
  slots[5] = sample_slots()[5]
  expect repair_shares(byte_scheme(), slots) == restored(written, [0, 5])
}

test "a flipped bit after the last remainder harms no number, but its share is to be rewritten" {
  scheme = Scheme(Range(0, 1000), 5, Faults {})
  numbers = [Encoded(scheme, 999, scheme.range)]
  written = write_shares(scheme, numbers)
  var slots = copy written, share = share_in(written, 1)
  share[share.size - 1] ^= 1
  slots[1] = share
  expect read_shares(scheme, slots) == numbers
  expect repair_shares(scheme, slots) == unchecked(restored(written, [1]))
}

test "a share that's spoiled on its own leaves the allowance for a wrong part" {
  good = share_in(sample_slots(), 4)
  bad_shares: List<List<u8>> = [
    List.filled(good.size, u8(0)),
    [],
    good[..good.size - 1],
    share_in(sample_slots(), 3),
  ]
  var slots = flipped_sample([(0, 0)])
  slots[4] = each(bad_shares)
  expect repair_shares(byte_scheme(), slots) == restored(sample_slots(), [4, 0])
}

test "beside a wiped share, each number can have its own wrong part" {
  slots = wiped_at(flipped_sample([(0, 0), (2, 1), (5, 2)]), 4)
  expect repair_shares(byte_scheme(), slots) == restored(sample_slots(), [4, 0, 2, 5])
}

test "a wiped share and a stale one are repaired, though they can't be read" {
  var slots = wiped_at(sample_slots(), 4)
  slots[2] = stale_share(2)
  expect repair_shares(byte_scheme(), slots) == restored(sample_slots(), [4, 2])
  expect read_shares(byte_scheme(), slots) fails Damage.too_many_wrong
}

test "beside a wiped share, repair fails at the first number with two wrong parts" {
  slots = wiped_at(flipped_sample([(0, 2), (2, 2)]), 4)
  expect repair_shares(byte_scheme(), slots) fails Undecodable { place: 2, damage: :too_many_wrong }
}

test "reading still names a wiped share as wrong" {
  slots = wiped_at(sample_slots(), 4)
  first = read_shares(byte_scheme(), slots)[0]
  expect first.remainders == [36, 12, 247, 241, 0, 232]
  expect first.decode() == decoded(1000, [], [4])
  expect repair_shares(byte_scheme(), slots) == restored(sample_slots(), [4])
}

test "shares that are spoiled on their own are repaired where no part may be wrong" {
  var slots = wiped_at(sample_slots(), 2, 255)
  slots[0] = none
  good = share_in(slots, 4)
  slots[4] = copy good[..good.size - 1]
  expect repair_shares(three_missing(), slots) == unchecked(restored(sample_slots(), [0, 2, 4]))
  expect read_shares(three_missing(), slots) fails Damage.too_many_wrong
}

test "a share that's only outvoted still counts as wrong" {
  var slots = sample_slots()
  slots[4] = stale_share(4)
  expect repair_shares(three_missing(), slots) fails Damage.too_many_wrong
}

test "a wiped share is repaired where no part may be missing" {
  scheme = Scheme(byte_scheme().range, 8, Faults { wrong: 1 })
  written = write_shares(scheme, [Encoded(scheme, 1000, scheme.range)])
  index = each(0..5)
  expect repair_shares(scheme, wiped_at(written, index)) == restored(written, [index])
}

test "where a lost slot takes the only wrong part, repair names the number that has one" {
  var slots = wiped_at(flipped_sample([(0, 1)]), 4)
  slots[1] = none
  expect repair_shares(byte_scheme(), slots) fails Undecodable { place: 1, damage: :too_many_wrong }
}

test "two slots that are wiped, empty or swapped are mended, though they can't be read" {
  wiped = wiped_at(wiped_at(originals(), 1), 4)
  var empty = originals(), swapped = originals()
  (empty[1], empty[4]) = (none, none)
  swapped.swap(1, 4)
  expect repair_shares(byte_scheme(), each(wiped, empty, swapped)) == restored(originals(), [1, 4])
  expect read_shares(byte_scheme(), empty) fails Damage.too_many_missing
  expect read_shares(byte_scheme(), wiped) fails Damage.too_many_wrong
  expect read_shares(byte_scheme(), swapped) fails Damage.too_many_wrong
}

test "an empty slot is mended where no part may be missing" {
  scheme = Scheme(byte_scheme().range, 8, Faults { wrong: 1 })
  var slots = originals(scheme)
  slots[1] = none
  expect repair_shares(scheme, slots) == restored(originals(scheme), [1])
}

test "a lost slot past the missing parts takes just one of the wrong parts" {
  scheme = Scheme(byte_scheme().range, 8, Faults { missing: 1, wrong: 2 })
  slots = wiped_at(wiped_at(flipped(originals(scheme), [(0, 0)]), 1), 4)
  expect repair_shares(scheme, slots) == restored(originals(scheme), [1, 4, 0])
}

test "once lost slots have used both allowances, any other fault stops repair" {
  var slots = wiped_at(wiped_at(originals(), 1), 4)
  expect repair_shares(byte_scheme(), flipped(slots, [(0, 2)])) fails Undecodable {
    place: 2,
    damage: :too_many_wrong,
  }

  slots[2] = shares_of(byte_scheme(), [1000, 0])[2]
  expect repair_shares(byte_scheme(), slots) fails Damage.too_many_wrong

  slots[2] = none
  expect repair_shares(byte_scheme(), slots) fails Damage.too_many_missing
}

test "a repair that makes a new number of a half overwritten list is unchecked" {
  scheme = Scheme(byte_scheme().range, 8, Faults { missing: 1 })
  newer = shares_of(scheme, [1009, 0, -7])
  var slots = originals(scheme)
  (slots[0], slots[1]) = (newer[0], newer[1])
  expect repair_shares(scheme, slots) fails Undecodable { place: 0, damage: :too_many_wrong }

  share = share_in(newer, 1)
  slots[1] = copy share[..share.size - 1]
  invented = shares_of(scheme, [849_640, 0, -7])
  expect repair_shares(scheme, slots) == unchecked(restored(invented, [1]))
}

test "a repair is unchecked once its only spare is lost, even if it's right" {
  scheme = Scheme(byte_scheme().range, 8, Faults { missing: 1 })
  var slots = originals(scheme)
  expect repair_shares(scheme, slots) == restored(originals(scheme), [])

  slots[1] = none
  expect repair_shares(scheme, slots) == unchecked(restored(originals(scheme), [1]))
}

test "the listed rewriting can stop anywhere, even with a share cut short" {
  var slots = wiped_at(flipped(originals(), [(0, 0), (2, 1)]), 5)
  if each(true, false) { slots[5] = none }
  repaired = repair_shares(byte_scheme(), slots)
  for index in repaired.to_rewrite {
    share = repaired.shares[index]
    for size in 0..=share.size {
      slots[index] = copy share[..size]
      expect repair_shares(byte_scheme(), slots).shares == repaired.shares
    }
  }

  expect repaired == restored(originals(), [5, 0, 2])
}

test "a wiped share is listed before an outvoted one" {
  var slots = wiped_at(originals(), 4)
  slots[2] = shares_of(byte_scheme(), [1000, 0])[2]
  expect repair_shares(byte_scheme(), slots) == restored(originals(), [4, 2])
}

test "the shares of a list that's moving to a wider range are named as foreign" {
  wider = Scheme(Range(-1_000_000, 2_000_000), 8, Faults { missing: 3 })
  slots = shares_of(wider, [1, 2, 3])[..3] + originals(three_missing())[3..]
  expect repair_shares(three_missing(), slots)
    == Repaired { ..unchecked(restored(originals(three_missing()), [0, 1, 2])), foreign: [0, 1, 2] }
}

fn changed_at(take share: List<u8>, at: Int) -> List<u8> {
  share[at] ^= 1
  share
}

// The heading's check is at offset 58 here.
fn as_version_2(take share: List<u8>) -> List<u8> {
  share[3] = 2
  share.store_be32(58, crc.crc32(0, share[..58]))
  share
}

test "a share with another version or fingerprint is foreign, if it has 36 bytes" {
  good = share_in(originals(), 4)
  newer = as_version_2(good)
  var slots = originals()
  slots[4] = each(newer, copy newer[..36], changed_at(good, 4), changed_at(good, 35))
  expect repair_shares(byte_scheme(), slots)
    == Repaired { ..restored(originals(), [4]), foreign: [4] }
}

test "a share that's spoiled in any other way isn't foreign" {
  good = share_in(originals(), 4)
  newer = as_version_2(good)
  bad_shares: List<List<u8>> = [
    List.filled(good.size, u8(0)),
    good[..20],
    share_in(originals(), 3),
    newer[..35],
    changed_at(newer, 2),
    changed_at(good, 36),
  ]
  var slots = originals()
  slots[4] = each(bad_shares)
  expect repair_shares(byte_scheme(), slots) == restored(originals(), [4])
}

test "with none wrong allowed, a flipped bit stops repair until the spares are divided anew" {
  slots = flipped(originals(three_missing()), [(4, 0)])
  expect repair_shares(three_missing(), slots) fails Undecodable {
    place: 0,
    damage: :too_many_wrong,
  }

  expect repair_shares(byte_scheme(), slots) == restored(originals(three_missing()), [4])
}

test "a wiped share that's read and written back is a wrong part, and no longer a lost slot" {
  slots = write_shares(byte_scheme(), read_shares(byte_scheme(), wiped_at(originals(), 4)))
  good = share_in(originals(), 4)
  var expected = originals()
  expected[4] = good[..good.size - 3] + [0, 0, 0]
  expect slots == expected
  expect repair_shares(byte_scheme(), slots) == restored(originals(), [4])
  expect repair_shares(byte_scheme(), flipped(slots, [(0, 0)])) fails Undecodable {
    place: 0,
    damage: :too_many_wrong,
  }
}

test "empty, wiped and foreign slots all use the same allowances" {
  scheme = Scheme(byte_scheme().range, 8, Faults { missing: 2, wrong: 2 })
  wider = Scheme(Range(-1_000_000, 2_000_000), 8, scheme.faults)
  expect scheme.moduli.size == 9

  var slots = wiped_at(flipped(originals(scheme), [(0, 1)]), 1)
  slots[3] = originals(wider)[3]
  slots[5] = none
  expect repair_shares(scheme, slots)
    == Repaired { ..restored(originals(scheme), [1, 3, 5, 0]), foreign: [3] }
  expect repair_shares(scheme, flipped(slots, [(2, 1)])) fails Undecodable {
    place: 1,
    damage: :too_many_wrong,
  }
}

test "a list of one 1-bit share reads back, but its repair is unchecked and it can't be lost" {
  scheme = Scheme(Range(5, 5), 1, Faults {})
  expect scheme.moduli == [2]

  numbers = List.filled(3, Encoded(scheme, 5, scheme.range))
  written = write_shares(scheme, numbers)
  expect written.size == 1 and share_in(written, 0).size == 57 and share_in(written, 0)[56] == 0xe0
  expect read_shares(scheme, written) == numbers
  expect repair_shares(scheme, written) == unchecked(restored(written, []))
  expect repair_shares(scheme, [none]) fails Damage.too_many_missing
}
