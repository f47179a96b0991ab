// Writes a list of numbers as shares, or a worker's list of parts as one share.
import ./encoded { Encoded }
import ./layout { Heading, Layout }
import ./parts { Part }
import ./range { Range, covering_bounds, has_ends_from }
import ./refusal { Refusal }
import ./scheme { Scheme }

// What a disk holds for one position: a share, any other bytes, or nothing.
pub type Slot = List<u8>?

pub fn write_shares(layout: Layout, numbers: [Encoded]) -> List<Slot> fails Refusal {
  spec heading = heading_for(layout.scheme, numbers.map(number => number.bounds))

  claim succeeds == can_write(layout.scheme, numbers)
  claim if succeeds { result.size == layout.scheme.moduli.size }
  claim if succeeds {
    every index, slot in result { is_slot_of(slot, layout, heading, numbers, index) }
  }

  if numbers.any(number => number.scheme != layout.scheme) { fail :different_schemes }
  bounds = heading_for(layout.scheme, numbers.map(number => number.bounds)).bounds

  var slots = List<Slot>()
  for index in 0..layout.scheme.moduli.size {
    invariant slots.size == index
    invariant every done, slot in slots { is_slot_of(slot, layout, heading, numbers, done) }
    invariant every done in 0..index { is_in_all(numbers, done) or is_in_none(numbers, done) }

    if numbers.all(number => number.remainders[index] is not none) {
      remainders = numbers.map(number => number.remainders[index] else never)
      slots.push(layout.write(index, bounds, remainders))
    } else if numbers.all(number => number.remainders[index] is none) {
      slots.push(none)
    } else {
      fail :partly_missing(index)
    }
  }

  slots
}

pub fn write_share(layout: Layout, index: Int, parts: [Part]) -> List<u8> fails Refusal {
  spec heading = heading_for(layout.scheme, parts.map(part => part.bounds))

  claim succeeds
    == (0 <= index < layout.scheme.moduli.size
      and every part in parts { part.scheme == layout.scheme and part.index == index })
  claim if succeeds {
    layout.is_share_of(result, index, heading, parts.map(part => part.remainder))
  }

  if index < 0 or index >= layout.scheme.moduli.size { fail :no_such_part(index) }
  if parts.any(part => part.scheme != layout.scheme) { fail :different_schemes }
  if parts.any(part => part.index != index) { fail :different_parts }
  bounds = heading_for(layout.scheme, parts.map(part => part.bounds)).bounds
  layout.write(index, bounds, parts.map(part => part.remainder))
}

// Returns the heading of a list whose numbers have these bounds. Its own are the smallest that
// cover them all, or the protected range if there are none.
pub fn heading_for(scheme: Scheme, all_bounds: [Range]) -> Heading {
  claim result.count == all_bounds.size
  claim every bounds in all_bounds { result.bounds.covers(bounds) }
  claim if all_bounds.is_empty() {
    result.bounds == scheme.range
  } else {
    has_ends_from(result.bounds, all_bounds)
  }

  bounds = covering_bounds(scheme.range, all_bounds, own => own)
  Heading { count: all_bounds.size, bounds }
}

pub spec fn is_in_all(numbers: [Encoded], index: Int) -> Bool {
  every number in numbers { not number.is_missing(index) }
}

spec fn is_in_none(numbers: [Encoded], index: Int) -> Bool {
  every number in numbers { number.is_missing(index) }
}

// Whether the numbers are of this scheme, and are all missing the same parts.
pub spec fn can_write(scheme: Scheme, numbers: [Encoded]) -> Bool {
  every number in numbers { number.scheme == scheme } and every index in 0..scheme.moduli.size {
    is_in_all(numbers, index) or is_in_none(numbers, index)
  }
}

// Each number's remainder in one position. It's only used where none is missing.
pub spec fn column(numbers: [Encoded], index: Int) -> [Int] {
  numbers.map(number => if number.remainders.get(index) is some(some(remainder)) {
    remainder
  } else {
    0
  })
}

// Whether the slot has the share of the numbers' remainders, or is empty for want of them.
pub spec fn is_slot_of(
  slot: Slot,
  layout: Layout,
  heading: Heading,
  numbers: [Encoded],
  index: Int,
) -> Bool {
  share = slot else return not is_in_all(numbers, index)
  is_in_all(numbers, index) and layout.is_share_of(share, index, heading, column(numbers, index))
}
