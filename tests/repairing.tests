// Examples of repair, a rule at a time. damage.tests tries the same rules on drawn damage.
import crc
import remainders {
  Damage, Encoded, Faults, Range, Refusal, Repaired, Scheme, Slot, Undecodable, read_shares,
  repair_shares, write_shares,
}
import ./samples {
  Spoiling, byte_scheme, decoded, emptied, flipped, share_in, shares_of, spoiled, wiped,
}

// Returns the shares of the sample's values. A test that calls this runs twice: once with the
// sample's bounds, and once with the whole range.
fn originals(scheme: Scheme = byte_scheme()) -> List<Slot> {
  shares_of(scheme, [1000, 0, -7], each(Range(-10, 5000), scheme.range))
}

fn restored(
  written: [Slot],
  to_rewrite: [Int],
  is_unchecked: Bool = false,
  foreign: [Int] = [],
) -> Repaired {
  shares = List.filled_by(written.size, index => share_in(written, index))
  Repaired { shares, to_rewrite, is_unchecked, foreign }
}

// Expects repair to stop at the number at `place`, for having too many wrong parts.
fn expect_undecodable(scheme: Scheme, slots: [Slot], place: Int) {
  expect repair_shares(scheme, slots) fails Undecodable(problem)
    and problem == Undecodable { place, damage: :too_many_wrong }
}

fn changed_at(take share: List<u8>, at: Int) -> List<u8> {
  share[at] ^= 1
  share
}

// The heading's check is at offset 58 here.
fn as_version_2(take share: List<u8>) -> List<u8> {
  share[3] = 2
  share.store_be32(58, crc.crc32(0, share[..58]))
  share
}

// Within the promise, repair gives the shares that were written.

test "intact shares have nothing to rewrite" {
  written = originals()
  expect repair_shares(byte_scheme(), written) == restored(written, [])
}

test "a wiped share is rebuilt, and until then reading names it as wrong" {
  written = originals()
  slots = wiped(written, [4])
  first = read_shares(byte_scheme(), slots)[0]
  expect first.remainders == [36, 12, 247, 241, 0, 232]
  expect first.decode() == decoded(1000, [], [4])
  expect repair_shares(byte_scheme(), slots) == restored(written, [4])
}

test "an empty slot and a spoiled share are rebuilt, though only one part may be missing" {
  written = originals()
  slots = spoiled(emptied(written, [1]), [4], each(Spoiling.all))
  expect repair_shares(byte_scheme(), slots) == restored(written, [1, 4])
}

test "more shares than may be wrong are repaired, if each number is within the promise" {
  written = originals()
  slots = flipped(written, [(0, 0), (2, 1), (5, 2)])
  expect repair_shares(byte_scheme(), slots) == restored(written, [0, 2, 5])
}

test "the shares of an empty list are rebuilt" {
  written = write_shares(byte_scheme(), [])
  var slots = emptied(written, [0])
  slots[5] = originals()[5]
  expect repair_shares(byte_scheme(), slots) == restored(written, [0, 5])
}

// Lost slots use the allowance for missing parts first.

test "a share that's spoiled on its own leaves the allowance for a wrong part" {
  written = originals()
  how = each(Spoiling.all.filter(way => way.is_on_its_own))
  slots = spoiled(flipped(written, [(0, 0)]), [4], how)
  expect repair_shares(byte_scheme(), slots) == restored(written, [4, 0])
}

test "beside a wiped share, each number can have its own wrong part" {
  written = originals()
  slots = wiped(flipped(written, [(0, 0), (2, 1), (5, 2)]), [4])
  expect repair_shares(byte_scheme(), slots) == restored(written, [4, 0, 2, 5])
}

test "shares that are spoiled on their own are repaired where no part may be wrong" {
  written = originals()
  slots = spoiled(spoiled(emptied(written, [0]), [2], :ones), [4], :cut_short)
  scheme = byte_scheme(Faults { missing: 3 })
  expect repair_shares(scheme, slots) == restored(written, [0, 2, 4], is_unchecked: true)
  expect read_shares(scheme, slots) fails Damage.too_many_wrong
}

test "a share that's only outvoted is wrong, and not lost" {
  slots = spoiled(originals(), [4], :stale)
  expect repair_shares(byte_scheme(Faults { missing: 3 }), slots) fails Damage.too_many_wrong
}

test "a wiped share that's read and written back is wrong, and not lost" {
  written = originals()
  slots = write_shares(byte_scheme(), read_shares(byte_scheme(), wiped(written, [4])))
  good = share_in(written, 4)
  var expected = copy written
  expected[4] = good[..good.size - 3] + [0, 0, 0]
  expect slots == expected
  expect repair_shares(byte_scheme(), slots) == restored(written, [4])
  expect_undecodable(byte_scheme(), flipped(slots, [(0, 0)]), place: 0)
}

// Each further lost slot uses one from the allowance for wrong parts.

test "a wiped share or an empty slot is mended where no part may be missing" {
  scheme = byte_scheme(Faults { wrong: 1 })
  written = each(originals(scheme), shares_of(scheme, [1000], scheme.range))
  index = each(0..5)
  slots = each(wiped(written, [index]), emptied(written, [index]))
  expect repair_shares(scheme, slots) == restored(written, [index])
}

test "two slots that are wiped, empty or swapped are mended, though they can't be read" {
  written = originals()
  (zeroed, empty) = (wiped(written, [1, 4]), emptied(written, [1, 4]))
  var swapped = copy written
  swapped.swap(1, 4)
  expect repair_shares(byte_scheme(), each(zeroed, empty, swapped)) == restored(written, [1, 4])
  expect read_shares(byte_scheme(), empty) fails Damage.too_many_missing
  expect read_shares(byte_scheme(), zeroed) fails Damage.too_many_wrong
  expect read_shares(byte_scheme(), swapped) fails Damage.too_many_wrong
}

test "a lost slot past the missing parts takes just one of the wrong parts" {
  scheme = byte_scheme(Faults { missing: 1, wrong: 2 })
  written = originals(scheme)
  slots = wiped(flipped(written, [(0, 0)]), [1, 4])
  expect repair_shares(scheme, slots) == restored(written, [1, 4, 0])
}

test "empty, wiped and foreign slots all use the same allowances" {
  scheme = byte_scheme(Faults { missing: 2, wrong: 2 })
  wider = Scheme(Range(-1_000_000, 2_000_000), 8, scheme.faults)
  expect scheme.moduli.size == 9

  written = originals(scheme)
  var slots = emptied(wiped(flipped(written, [(0, 1)]), [1]), [5])
  slots[3] = shares_of(wider, [1000, 0, -7], wider.range)[3]
  expect repair_shares(scheme, slots) == restored(written, [1, 3, 5, 0], foreign: [3])
  expect_undecodable(scheme, flipped(slots, [(2, 1)]), place: 1)
}

// Repair fails for the slots as a whole, or else at the first number that can't be decoded.

test "another count of slots is refused" {
  written = originals()
  slots = each(copy written[..5], written + written)
  expect repair_shares(byte_scheme(), slots) fails Refusal.needs_slot_count(6)
}

test "too many wiped or empty slots are too many missing" {
  all_wiped = wiped(originals(), [0, 1, 2, 3, 4, 5])
  slots = each(all_wiped, emptied(all_wiped, [0, 1]))
  expect repair_shares(byte_scheme(), slots) fails Damage.too_many_missing
}

test "repair fails at the first number that can't be decoded" {
  slots = flipped(originals(), [(0, 2), (2, 2)])
  expect_undecodable(byte_scheme(), slots, place: 2)
  expect_undecodable(byte_scheme(), flipped(slots, [(1, 1), (3, 1)]), place: 1)
}

test "beside a wiped share, repair fails at the first number with two wrong parts" {
  slots = wiped(flipped(originals(), [(0, 2), (2, 2)]), [4])
  expect_undecodable(byte_scheme(), slots, place: 2)
}

test "where a lost slot takes the only wrong part, repair names the number that has one" {
  slots = emptied(wiped(flipped(originals(), [(0, 1)]), [4]), [1])
  expect_undecodable(byte_scheme(), slots, place: 1)
}

test "once lost slots have used both allowances, any other fault stops repair" {
  slots = wiped(originals(), [1, 4])
  expect_undecodable(byte_scheme(), flipped(slots, [(0, 2)]), place: 2)
  expect repair_shares(byte_scheme(), spoiled(slots, [2], :stale)) fails Damage.too_many_wrong
  expect repair_shares(byte_scheme(), emptied(slots, [2])) fails Damage.too_many_missing
}

test "with none wrong allowed, a flipped bit stops repair until the spares are divided anew" {
  scheme = byte_scheme(Faults { missing: 3 })
  written = originals(scheme)
  slots = flipped(written, [(4, 0)])
  expect_undecodable(scheme, slots, place: 0)
  expect repair_shares(byte_scheme(), slots) == restored(written, [4])
}

// It lists every slot that differs from its fresh share, with the lost ones first.

test "a wiped share is listed before a stale one, though together they can't be read" {
  written = originals()
  slots = spoiled(wiped(written, [4]), [2], :stale)
  expect repair_shares(byte_scheme(), slots) == restored(written, [4, 2])
  expect read_shares(byte_scheme(), slots) fails Damage.too_many_wrong
}

test "a flipped bit after the last remainder harms no number, but its share is to be rewritten" {
  scheme = Scheme(Range(0, 1000), 5, Faults {})
  numbers = [Encoded(scheme, 999, scheme.range)]
  written = write_shares(scheme, numbers)
  share = share_in(written, 1)
  var slots = copy written
  slots[1] = changed_at(share, share.size - 1)
  expect read_shares(scheme, slots) == numbers
  expect repair_shares(scheme, slots) == restored(written, [1], is_unchecked: true)
}

test "the listed rewriting can stop anywhere, even with a share cut short" {
  written = originals()
  damaged = flipped(written, [(0, 0), (2, 1)])
  var slots = each(wiped(damaged, [5]), emptied(damaged, [5]))
  repaired = repair_shares(byte_scheme(), slots)
  for index in repaired.to_rewrite {
    share = repaired.shares[index]
    for size in 0..=share.size {
      slots[index] = copy share[..size]
      expect repair_shares(byte_scheme(), slots).shares == repaired.shares
    }
  }

  expect repaired == restored(written, [5, 0, 2])
}

// It's unchecked just when the lost slots are as many as the spares.

test "a repair is unchecked once its only spare is lost, even if it's right" {
  scheme = byte_scheme(Faults { missing: 1 })
  written = originals(scheme)
  expect repair_shares(scheme, written) == restored(written, [])
  expect repair_shares(scheme, emptied(written, [1])) == restored(written, [1], is_unchecked: true)
}

test "a repair that makes a new number of a half overwritten list is unchecked" {
  scheme = byte_scheme(Faults { missing: 1 })
  older = shares_of(scheme, [1000, 0, -7], scheme.range)
  newer = shares_of(scheme, [1009, 0, -7], scheme.range)
  slots = newer[..2] + older[2..]
  expect_undecodable(scheme, slots, place: 0)

  invented = shares_of(scheme, [849_640, 0, -7], scheme.range)
  expect repair_shares(scheme, spoiled(slots, [1], :cut_short))
    == restored(invented, [1], is_unchecked: true)
}

test "a list of one 1-bit share reads back, but its repair is unchecked and it can't be lost" {
  scheme = Scheme(Range(5, 5), 1, Faults {})
  expect scheme.moduli == [2]

  numbers = List.filled(3, Encoded(scheme, 5, scheme.range))
  written = write_shares(scheme, numbers)
  expect written.size == 1 and share_in(written, 0).size == 57 and share_in(written, 0)[56] == 0xe0
  expect read_shares(scheme, written) == numbers
  expect repair_shares(scheme, written) == restored(written, [], is_unchecked: true)
  expect repair_shares(scheme, [none]) fails Damage.too_many_missing
}

// It names the shares of another scheme or version as foreign.

test "the shares of a list that's moving to a wider range are named as foreign" {
  scheme = byte_scheme(Faults { missing: 3 })
  wider = Scheme(Range(-1_000_000, 2_000_000), 8, scheme.faults)
  written = originals(scheme)
  slots = shares_of(wider, [1, 2, 3], wider.range)[..3] + written[3..]
  expect repair_shares(scheme, slots)
    == restored(written, [0, 1, 2], is_unchecked: true, foreign: [0, 1, 2])
}

test "a share with another version or fingerprint is foreign, if it has 36 bytes" {
  written = originals()
  good = share_in(written, 4)
  newer = as_version_2(good)
  var slots = copy written
  slots[4] = each(newer, copy newer[..36], changed_at(good, 4), changed_at(good, 35))
  expect repair_shares(byte_scheme(), slots) == restored(written, [4], foreign: [4])
}

test "a share that's spoiled in any other way isn't foreign" {
  written = originals()
  good = share_in(written, 4)
  newer = as_version_2(good)
  bad_shares: List<List<u8>> = [
    List.filled(good.size, u8(0)),
    good[..20],
    share_in(written, 3),
    newer[..35],
    changed_at(newer, 2),
    changed_at(good, 36),
  ]
  var slots = copy written
  slots[4] = each(bad_shares)
  expect repair_shares(byte_scheme(), slots) == restored(written, [4])
}
