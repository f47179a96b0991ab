// What the bytes of a share mean, and why they read back. Nothing here is compiled.
part of layout

spec fn Layout.bound_bytes(self, bound: Integer) -> [u8] {
  claim result.size == @bound_size

  big_endian_bytes(max(bound.value() - @scheme.range.low.value(), 0), @bound_size)
}

// A heading, up to its check.
spec fn Layout.checked_bytes(self, index: Int, heading: Heading) -> [u8] {
  claim result.size == @heading_size() - check_size

  magic[..]
    + @fingerprint[..]
    + big_endian_bytes(max(index, 0), 8)
    + big_endian_bytes(heading.count, 8)
    + @bound_bytes(heading.bounds.low)
    + @bound_bytes(heading.bounds.high)
}

pub spec fn Layout.heading_bytes(self, index: Int, heading: Heading) -> [u8] {
  claim result.size == @heading_size()

  checked = @checked_bytes(index, heading)
  checked + big_endian_bytes(Int(crc.crc32_of(0, checked)), check_size)
}

// Whether `share` is exactly what these remainders are written as.
pub spec fn Layout.is_share_of(
  self,
  share: [u8],
  index: Int,
  heading: Heading,
  remainders: [Int],
) -> Bool {
  modulus = @scheme.moduli.get(index) else return false
  reduced = remainders.map(remainder => remainder.floor_mod(modulus))
  remainders.size == heading.count
    and share == @heading_bytes(index, heading) + packed(reduced, width_for(modulus))
}

// Whether some list could have this heading.
pub spec fn Layout.makes_sense(self, heading: Heading) -> Bool {
  @scheme.range.covers(heading.bounds) and (heading.count > 0 or heading.bounds == @scheme.range)
}

// Whether `share` starts with this heading for this position, and has the size that it implies.
pub spec fn Layout.has_heading(self, share: [u8], index: Int, heading: Heading) -> Bool {
  opaque

  modulus = @scheme.moduli.get(index) else return false
  @makes_sense(heading)
    and share.size == @heading_size() + (heading.count * width_for(modulus) + 7) / 8
    and share[..@heading_size()] == @heading_bytes(index, heading)
}

// What `share` holds for the number at `place`.
pub spec fn Layout.held(self, share: [u8], index: Int, place: Int) -> Int {
  opaque

  modulus = @scheme.moduli.get(index) else return 0
  unpacked(share[min(@heading_size(), share.size)..], width_for(modulus), place)
}

// Whether the two differ in nothing but their schemes' faults.
pub spec fn Layout.has_same_shares(self, other: Layout) -> Bool {
  other.scheme.range == @scheme.range
    and other.scheme.moduli == @scheme.moduli
    and other.fingerprint == @fingerprint
    and other.bound_size == @bound_size
}

spec fn Layout.bound_at(self, share: [u8], at: Int) -> Int {
  require 0 <= at <= share.size - @bound_size

  @scheme.range.low.value() + big_endian(share[at..at + @bound_size])
}

spec fn Layout.has_fields(self, share: [u8], heading: Heading) -> Bool {
  share.size >= @heading_size()
    and big_endian(share[count_offset..bounds_offset]) == heading.count
    and @bound_at(share, bounds_offset) == heading.bounds.low.value()
    and @bound_at(share, bounds_offset + @bound_size) == heading.bounds.high.value()
}

proof fn fields_are_in_place(layout: Layout, share: [u8], index: Int, heading: Heading) {
  require layout.has_heading(share, index, heading)
  claim layout.has_fields(share, heading)

  // So any count fits in its eight bytes.
  prove pow256(8) == 1 << 64
}

pub proof fn a_share_has_one_heading(
  layout: Layout,
  share: [u8],
  index: Int,
  a: Heading,
  b: Heading,
) {
  require layout.has_heading(share, index, a), layout.has_heading(share, index, b)
  claim a == b

  a.bounds.low.equals_by_value(b.bounds.low)
  a.bounds.high.equals_by_value(b.bounds.high)
}

// A share that's cut short anywhere is spoiled on its own, since its count gives its size.
pub proof fn a_cut_share_is_spoiled(
  layout: Layout,
  share: [u8],
  index: Int,
  heading: Heading,
  cut: [u8],
) {
  require layout.has_heading(share, index, heading), cut.size < share.size, cut == share[..cut.size]
  claim every other: Heading { not layout.has_heading(cut, index, other) }
}

pub proof fn a_share_holds_its_count(layout: Layout, share: [u8], index: Int, heading: Heading) {
  require layout.has_heading(share, index, heading)
  claim layout.makes_sense(heading) and heading.count <= 8 * share.size
  claim every count in 0..=heading.count { layout.has_room(share, index, count) }
}

// A share that was written has its heading, and holds each remainder, reduced.
pub proof fn a_share_reads_back(
  layout: Layout,
  share: [u8],
  index: Int,
  heading: Heading,
  remainders: [Int],
) {
  require layout.makes_sense(heading), layout.is_share_of(share, index, heading, remainders)
  claim layout.has_heading(share, index, heading)
  claim every place, remainder in remainders {
    layout.held(share, index, place) == remainder.floor_mod(layout.scheme.moduli[index])
  } by {
    modulus = layout.scheme.moduli[index]
    reduced = remainders.map(each => each.floor_mod(modulus))
    packing.unpacking_undoes_packing(reduced, width_for(modulus), place)
  }
}

// With any one byte of its heading changed, a share is spoiled, whichever position it's read as.
pub proof fn a_changed_byte_is_caught(
  layout: Layout,
  share: [u8],
  index: Int,
  heading: Heading,
  at: Int,
  byte: u8,
) {
  require layout.has_heading(share, index, heading)
  require 0 <= at < layout.heading_size(), byte != share[at]

  spec changed = share.with_item_at(at, byte)
  claim every other_index: Int {
    every other: Heading { not layout.has_heading(changed, other_index, other) }
  } by {
    check_matches(layout, changed, other_index, other)
  }

  end = layout.heading_size() - check_size
  if at < end { crc.crc32_shows_change(0, share[..end], at, byte) }
}

spec fn Layout.passes_check(self, share: [u8]) -> Bool {
  end = @heading_size() - check_size
  share.size >= @heading_size()
    and big_endian(share[end..end + check_size]) == crc.crc32_of(0, share[..end])
}

proof fn check_matches(layout: Layout, share: [u8], index: Int, heading: Heading) {
  claim if layout.has_heading(share, index, heading) { layout.passes_check(share) }
}
