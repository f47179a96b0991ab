// Stores and repairs 100,000 numbers, and reads forged shares, under limits on time and memory.
import crc
import remainders {
  Damage, Encoded, Faults, Range, Refusal, Scheme, Slot, Undecodable, read_shares, repair_shares,
  write_shares,
}
import tasks

const count = 100_000
const megabyte = 1 << 20

fn byte_scheme() -> Scheme {
  Scheme(Range(-1_000_000, 1_000_000), 8, Faults { missing: 1, wrong: 1 })
}

fn value_at(place: Int) -> Int { 19 * place - 950_000 }

// The last disk holds `last`, and every number has the bit `flip` flipped on one of the others.
fn damaged(written: [Slot], take last: Slot, flip: u8) -> List<Slot> {
  var slots = copy written
  slots[5] = last
  for place in 0..count {
    if edit slots[place % 5] is some(share) { share[share.size - count + place] ^= flip }
  }

  slots
}

fn wiped(slot: Slot) -> Slot { slot.map(share => List.filled(share.size, u8(0))) }

// This should take about a second.
fn is_restored(slots: [Slot], written: [Slot], to_rewrite: [Int]) -> Bool {
  scheme = byte_scheme()
  repaired = tasks.isolated(
    limits: tasks.Limits { cpu: :total(10s), memory: 24 * megabyte },
    () => repair_shares(scheme, slots),
  )
  repaired.shares.map(share => some(share)) == written and repaired.to_rewrite == to_rewrite
}

fn reads_and_repairs_a_lost_disk(written: [Slot]) -> Bool {
  scheme = byte_scheme()
  slots = damaged(written, none, 4)
  numbers = tasks.isolated(
    limits: tasks.Limits { cpu: :total(10s), memory: 100 * megabyte },
    () => read_shares(scheme, slots),
  )
  for place, number in numbers {
    decoded = number.decode()
    if decoded.value.to_int() != value_at(place) or decoded.wrong != [place % 5] { return false }
  }

  numbers.size == count and is_restored(slots, written, [5, 0, 1, 2, 3, 4])
}

fn repairs_a_wiped_disk(written: [Slot]) -> Bool {
  is_restored(damaged(written, wiped(written[5]), 1), written, [5, 0, 1, 2, 3, 4])
}

// The second lost slot takes the allowance for a wrong part, so no number has another fault.
fn repairs_two_wiped_disks(written: [Slot]) -> Bool {
  is_restored(written[..2].map(wiped) + written[2..], written, [0, 1])
}

// Every heading has the right check, and gives a count of numbers that aren't there.
fn refuses_a_forged_count(forged_count: u64) -> Bool {
  scheme = byte_scheme()
  var slots = write_shares(scheme, [])
  for edit slot in slots {
    edit share = slot else return false
    share.store_be64(44, forged_count)
    share.truncate(share.size - 4)
    share.put_be32(crc.crc32(0, share))
  }

  tasks.isolated(limits: tasks.Limits { cpu: :total(1s), memory: megabyte }, () => {
    fails_with(:too_many_wrong, () => read_shares(scheme, slots))
      and fails_with(:too_many_missing, () => repair_shares(scheme, slots))
  })
}

fn fails_with<T>(expected: Damage, call: fn() -> T fails Refusal | Damage | Undecodable) -> Bool {
  _ = call() catch Damage(damage) { return damage == expected }
  false
}

fn main() -> u8 {
  scheme = byte_scheme()
  numbers = List.filled_by(count, place => Encoded(scheme, value_at(place), scheme.range))
  written = write_shares(scheme, numbers)
  if not written.all(slot => slot is some(share) and share.size <= 100_064) {
    Log.line("a long list's shares were missing or too large")
    return 1
  }

  if not reads_and_repairs_a_lost_disk(written) {
    Log.line("a long list with an empty slot didn't come back")
    return 1
  }

  if not repairs_a_wiped_disk(written) {
    Log.line("a long list with a wiped share didn't come back")
    return 1
  }

  if not repairs_two_wiped_disks(written) {
    Log.line("a long list with two wiped shares didn't come back")
    return 1
  }

  if not [u64(1) << 24, 1 << 40, 1 << 61, u64.max_value()].all(refuses_a_forged_count) {
    Log.line("a forged count wasn't refused as too many spoiled shares")
    return 1
  }

  0
}
