// The bytes of one share, as FORMAT.md describes them. Stored shares depend on every detail here.
part layout_proof

import big { Integer, Nat }
import crc
import sha256
import ./moduli { Modulus }
import ./packing { Width, pack, packed, packed_size, unpack, unpacked }
import ./range { Range }
import ./scheme { Scheme }

// "RRS", and the version.
const magic: [u8; 4] = ['R', 'R', 'S', 1]

// Where the fields start. The version is the magic's last byte, and the fingerprint follows that.
const version_offset = 3
const position_offset = 36
const count_offset = 44
const bounds_offset = 52

const check_size = 4

// What a share's heading says of its list. All of a list's shares should say the same.
pub data Heading { count: Size, bounds: Range }

// What all the shares of a scheme have in common.
pub type Layout {
  pub readonly scheme: Scheme,
  fingerprint: [u8; 32],
  // How many bytes each end of the bounds takes.
  bound_size: Size,
}
  claim @bound_size <= Size.max_items()
  claim @scheme.range.high.value() - @scheme.range.low.value() < pow256(@bound_size)

pub fn Layout.new(scheme: Scheme) -> Layout {
  claim result.scheme == scheme

  bound_size = scheme.range.span().magnitude.bytes().size
  Layout { scheme, fingerprint: fingerprint(scheme), bound_size }
}

// It leaves out the faults, so that shares can be read with their spares divided another way.
fn fingerprint(scheme: Scheme) -> [u8; 32] {
  var bytes = List<u8>()
  for end in [scheme.range.low, scheme.range.high] {
    magnitude = end.magnitude.bytes()
    bytes.push(if end.negative { 1 } else { 0 })
    bytes.put_be64(u64(magnitude.size))
    bytes.extend(magnitude)
  }

  for modulus in scheme.moduli { bytes.put_be64(u64(modulus)) }
  sha256.sha256(bytes)
}

// Returns the layout of the same shares, under a scheme that gives up `count` wrong parts for
// missing ones.
pub fn Layout.trade_wrong(self, count: Size) -> Layout {
  proved require count <= @scheme.faults.wrong
  claim @has_same_shares(result)
  claim result.scheme.faults.missing == @scheme.faults.missing + 2 * count
  claim result.scheme.faults.wrong == @scheme.faults.wrong - count

  Layout { ..self, scheme: @scheme.trade_wrong(count) }
}

pub fn Layout.heading_size(self) -> Int { bounds_offset + 2 * @bound_size + check_size }

// Returns the fewest bits that hold every remainder by this modulus.
fn width_for(modulus: Modulus) -> Width {
  claim 1 << (result - 1) < modulus <= 1 << result

  (modulus - 1).bit_width()
}

// Returns the share that holds these remainders, with any impossible one reduced.
pub fn Layout.write(self, index: Int, bounds: Range, remainders: [Int]) -> List<u8> {
  proved require 0 <= index < @scheme.moduli.size, @scheme.range.covers(bounds)
  claim @is_share_of(result, index, Heading { count: remainders.size, bounds }, remainders)

  modulus = @scheme.moduli[index]
  heading = @write_heading(index, Heading { count: remainders.size, bounds })
  heading + pack(remainders.map(remainder => remainder.floor_mod(modulus)), width_for(modulus))
}

fn Layout.write_heading(self, index: Int, heading: Heading) -> List<u8> {
  proved require index >= 0, @scheme.range.covers(heading.bounds)
  claim result == @heading_bytes(index, heading)

  var bytes = List<u8>()
  bytes.extend(magic)
  bytes.extend(@fingerprint)
  bytes.put_be64(u64(index))
  bytes.put_be64(u64(heading.count))
  bytes.extend(@write_bound(heading.bounds.low))
  bytes.extend(@write_bound(heading.bounds.high))
  bytes.put_be32(crc.crc32(0, bytes))
  bytes
}

fn Layout.write_bound(self, bound: Integer) -> List<u8> {
  proved require @scheme.range.holds(bound.value())
  claim result == @bound_bytes(bound)

  bytes = bound.sub(@scheme.range.low).magnitude.padded_bytes(@bound_size) else never
  proof big_endian_order(bytes, @bound_bytes(bound))
  bytes
}

// Returns what a share for this position says of its list, or none if it's spoiled on its own.
pub fn Layout.read_heading(self, index: Int, share: [u8]) -> Heading? {
  proved require 0 <= index < @scheme.moduli.size
  claim if result is some(heading) { @has_heading(share, index, heading) }
  claim every heading: Heading {
    if @has_heading(share, index, heading) { result == heading }
  }

  prove every heading: Heading {
    if @has_heading(share, index, heading) { @has_fields(share, heading) }
  } by {
    fields_are_in_place(self, share, index, heading)
  }

  if share.size < @heading_size() { return none }
  count = try Size.of(share.load_be64(count_offset))
  width = width_for(@scheme.moduli[index])
  if share.size - @heading_size() != packed_size(count, width) { return none }

  low = @read_bound(share, bounds_offset)
  high = @read_bound(share, bounds_offset + @bound_size)
  prove every heading: Heading {
    if @has_heading(share, index, heading) {
      low == heading.bounds.low and high == heading.bounds.high
    }
  } by {
    low.equals_by_value(heading.bounds.low)
    high.equals_by_value(heading.bounds.high)
  }

  bounds = Range.from_big(low, high) catch _ { return none }
  if not @scheme.range.covers(bounds) or (count == 0 and bounds != @scheme.range) { return none }

  // Writing the heading again tests its magic, fingerprint, position and check all at once.
  heading = Heading { count, bounds }
  if share.starts_with(@write_heading(index, heading)) { heading } else { none }
}

// Whether the bytes start as a share does, but with another version or fingerprint. The rest is
// ignored, check and all, since another scheme or version may lay it out differently.
pub fn Layout.is_foreign(self, bytes: [u8]) -> Bool {
  bytes.size >= position_offset
    and bytes.starts_with(magic[..version_offset])
    and (not bytes.starts_with(magic) or bytes[magic.size..position_offset] != @fingerprint[..])
}

fn Layout.read_bound(self, share: [u8], at: Int) -> Integer {
  proved require 0 <= at <= share.size - @bound_size
  claim result.value() == @bound_at(share, at)

  @scheme.range.low.add(Nat.from_bytes(share[at..at + @bound_size]).to_integer())
}

// Whether the scheme has this position, and the share is long enough for `count` numbers.
pub fn Layout.has_room(self, share: [u8], index: Int, count: Int) -> Bool {
  modulus = @scheme.moduli.get(index) else return false
  i128(count) * width_for(modulus) <= 8 * (share.size - @heading_size())
}

// Returns what a share holds for the number at `place`, which may be an impossible remainder.
pub fn Layout.remainder(self, index: Int, share: [u8], place: Size) -> Int {
  require @has_room(share, index, place + 1)
  claim result == @held(share, index, place)

  unpack(share[@heading_size()..], width_for(@scheme.moduli[index]), place)
}
