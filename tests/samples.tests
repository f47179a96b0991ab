// The scheme and the list that the tests of shares have in common.
import big { Integer }
import remainders { Decoded, Encoded, Faults, Range, Scheme, Slot, write_shares }

// Its moduli are 241, 247, 251, 253, 255 and 256.
pub fn byte_scheme() -> Scheme {
  Scheme(Range(-1_000_000, 1_000_000), 8, Faults { missing: 1, wrong: 1 })
}

pub fn sample_list() -> List<Encoded> {
  [
    Encoded(byte_scheme(), 1000, Range(0, 5000)),
    Encoded(byte_scheme(), 0, Range(0, 5000)),
    Encoded(byte_scheme(), -7, Range(-10, 10)),
  ]
}

pub fn sample_slots() -> List<Slot> { write_shares(byte_scheme(), sample_list()) }

pub fn share_in(slots: [Slot], index: Int) -> List<u8> {
  slots[index] else panic("the slot is empty")
}

pub fn with_remainders(remainders: [Int?]) -> Encoded {
  Encoded.from_remainders(byte_scheme(), remainders, Range(0, 5000))
}

pub fn decoded(value: Int, missing: [Int] = [], wrong: [Int] = []) -> Decoded {
  Decoded { value: Integer.from_int(value), missing, wrong }
}

// Returns the sample's slots with 1 empty, and with 4 spoiled in each of eight ways.
pub fn spoiled_samples() -> List<List<Slot>> {
  good = share_in(sample_slots(), 4)
  widened = [1000, 0, -7].map(value => Encoded(byte_scheme(), value, Range(-10, 1_000_000)))
  bad_shares: List<List<u8>> = [
    [],
    List.filled(good.size, u8(0)),
    List.filled(good.size, u8(255)),
    good[..good.size - 1],
    good + [0],
    share_in(sample_slots(), 3),
    share_in(write_shares(byte_scheme(), sample_list()[..2]), 4),
    share_in(write_shares(byte_scheme(), widened), 4),
  ]

  bad_shares.map(bad => {
    var slots = sample_slots()
    slots[1] = none
    slots[4] = bad
    slots
  })
}

// Returns the slots of a list of three numbers in 8-bit parts, with the lowest bit of a remainder
// flipped for each position and place.
pub fn flipped(take slots: List<Slot>, flips: [(Int, Int)]) -> List<Slot> {
  for (index, place) in flips {
    var share = share_in(slots, index)
    share[share.size - 3 + place] ^= 1
    slots[index] = share
  }

  slots
}

pub fn flipped_sample(flips: [(Int, Int)]) -> List<Slot> { flipped(sample_slots(), flips) }

pub fn wiped_sample() -> List<Slot> {
  sample_slots().map(slot => slot.map(share => List.filled(share.size, u8(0))))
}
