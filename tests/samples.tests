// The scheme, the list and the ways to damage it that these tests have in common.
import big { Integer }
import remainders { Decoded, Encoded, Faults, Range, Scheme, Slot, write_shares }

// With three spares, its moduli are 241, 247, 251, 253, 255 and 256.
pub fn byte_scheme(faults: Faults = Faults { missing: 1, wrong: 1 }) -> Scheme {
  Scheme(Range(-1_000_000, 1_000_000), 8, faults)
}

pub fn sample_list() -> List<Encoded> {
  [
    Encoded(byte_scheme(), 1000, Range(0, 5000)),
    Encoded(byte_scheme(), 0, Range(0, 5000)),
    Encoded(byte_scheme(), -7, Range(-10, 10)),
  ]
}

pub fn sample_slots() -> List<Slot> { write_shares(byte_scheme(), sample_list()) }

pub fn shares_of(scheme: Scheme, values: [Int], bounds: Range) -> List<Slot> {
  write_shares(scheme, values.map(value => Encoded(scheme, value, bounds)))
}

pub fn share_in(slots: [Slot], index: Int) -> List<u8> {
  slots[index] else panic("the slot is empty")
}

pub fn with_remainders(remainders: [Int?]) -> Encoded {
  Encoded.from_remainders(byte_scheme(), remainders, Range(0, 5000))
}

pub fn decoded(value: Int, missing: [Int] = [], wrong: [Int] = []) -> Decoded {
  Decoded { value: Integer.from_int(value), missing, wrong }
}

// The ways to spoil a share of the sample's values. A stale one is of a list that lacks the last.
pub table Spoiling | is_on_its_own: Bool {
  no_bytes         | true
  zeros            | true
  ones             | true
  cut_short        | true
  padded           | true
  misplaced        | true
  stale            | false
  other_bounds     | false
}

pub fn spoiled(take slots: List<Slot>, positions: [Int], how: Spoiling) -> List<Slot> {
  scheme = byte_scheme()
  for index in positions {
    good = share_in(slots, index)
    bad: List<u8> = match how {
      :no_bytes => []
      :zeros => List.filled(good.size, u8(0))
      :ones => List.filled(good.size, u8(255))
      :cut_short => good[..good.size - 1]
      :padded => good + [0]
      :misplaced => share_in(slots, (index - 1).floor_mod(slots.size))
      :stale => share_in(shares_of(scheme, [1000, 0], scheme.range), index)
      :other_bounds => share_in(shares_of(scheme, [1000, 0, -7], Range(-10, 1_000_000)), index)
    }

    slots[index] = bad
  }

  slots
}

pub fn wiped(take slots: List<Slot>, positions: [Int]) -> List<Slot> {
  spoiled(slots, positions, :zeros)
}

pub fn emptied(take slots: List<Slot>, positions: [Int]) -> List<Slot> {
  for index in positions { slots[index] = none }
  slots
}

// Returns the slots of a list of three numbers in 8-bit parts, with the lowest bit of a remainder
// flipped for each position and place.
pub fn flipped(take slots: List<Slot>, flips: [(Int, Int)]) -> List<Slot> {
  for (index, place) in flips {
    var share = share_in(slots, index)
    share[share.size - 3 + place] ^= 1
    slots[index] = share
  }

  slots
}
