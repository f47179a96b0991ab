// The scheme and the list that the tests of shares have in common.
import remainders { Encoded, Faults, Range, Scheme, Slot, write_shares }

// Its moduli are 241, 247, 251, 253, 255 and 256.
pub fn byte_scheme() -> Scheme {
  Scheme(Range(-1_000_000, 1_000_000), 8, Faults { missing: 1, wrong: 1 })
}

pub fn sample_list() -> List<Encoded> {
  [
    Encoded(byte_scheme(), 1000, Range(0, 5000)),
    Encoded(byte_scheme(), 0, Range(0, 5000)),
    Encoded(byte_scheme(), -7, Range(-10, 10)),
  ]
}

pub fn sample_slots() -> List<Slot> { write_shares(byte_scheme(), sample_list()) }

pub fn share_in(slots: [Slot], index: Int) -> List<u8> {
  slots[index] else panic("the slot is empty")
}

pub fn with_remainders(remainders: [Int?]) -> Encoded {
  Encoded.from_remainders(byte_scheme(), remainders, Range(0, 5000))
}
