// Writes a list of numbers as shares, or a worker's list of parts as one share.
import ./encoded { Encoded }
import ./layout { Layout }
import ./parts { Part }
import ./range { Range, hull }
import ./refusal { Refusal }
import ./scheme { Scheme }

// What a disk holds for one position: a share, any other bytes, or nothing.
pub type Slot = List<u8>?

pub fn write_shares(layout: Layout, numbers: [Encoded]) -> List<Slot> fails Refusal {
  if numbers.any(number => number.scheme != layout.scheme) { fail :different_schemes }
  bounds = cover(layout.scheme, numbers.map(number => number.bounds))

  var slots = List<Slot>()
  for index in 0..layout.scheme.moduli.size {
    remainders = numbers.filter_map(number => number.remainders[index])
    if remainders.size == numbers.size {
      slots.push(layout.write(index, bounds, remainders))
    } else if remainders.is_empty() {
      slots.push(none)
    } else {
      fail :partly_missing(index)
    }
  }

  slots
}

pub fn write_share(layout: Layout, index: Int, parts: [Part]) -> List<u8> fails Refusal {
  if index < 0 or index >= layout.scheme.moduli.size { fail :no_such_part(index) }
  if parts.any(part => part.scheme != layout.scheme) { fail :different_schemes }
  if parts.any(part => part.index != index) { fail :different_parts }
  bounds = cover(layout.scheme, parts.map(part => part.bounds))
  layout.write(index, bounds, parts.map(part => part.remainder))
}

// Returns the smallest bounds that cover all of these, or the protected range if there are none.
fn cover(scheme: Scheme, all_bounds: [Range]) -> Range {
  if all_bounds.is_empty() { return scheme.range }
  var covering = all_bounds[0]
  for bounds in all_bounds { covering = hull(covering, bounds) }
  covering
}
