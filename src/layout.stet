// The bytes of one share, as FORMAT.md describes them. Stored shares depend on every detail here.
import big { Integer, Nat }
import crc
import sha256
import ./packing { Width, pack, packed_size, unpack }
import ./range { Range }
import ./scheme { Scheme }

// "RRS", and the version.
const magic: [u8; 4] = ['R', 'R', 'S', 1]

// Where the count and the bounds start. Before them are the magic, fingerprint and position.
const count_offset = 44
const bounds_offset = 52

const check_size = 4

// What a share's heading says of its list. All of a list's shares should say the same.
pub data Heading { count: Size, bounds: Range }

// What all the shares of a scheme have in common.
pub type Layout {
  pub readonly scheme: Scheme,
  fingerprint: [u8; 32],
  // How many bytes each end of the bounds takes.
  bound_size: Size,
}

pub fn Layout.new(scheme: Scheme) -> Layout {
  bound_size = scheme.range.span().magnitude.bytes().size
  Layout { scheme, fingerprint: fingerprint(scheme), bound_size }
}

// It leaves out the faults, so that shares can be read with their spares divided another way.
fn fingerprint(scheme: Scheme) -> [u8; 32] {
  var bytes = List<u8>()
  for end in [scheme.range.low, scheme.range.high] {
    magnitude = end.magnitude.bytes()
    bytes.push(if end.negative { 1 } else { 0 })
    bytes.put_be64(u64(magnitude.size))
    bytes.extend(magnitude)
  }

  for modulus in scheme.moduli { bytes.put_be64(u64(modulus)) }
  sha256.sha256(bytes)
}

pub fn Layout.heading_size(self) -> Int { bounds_offset + 2 * @bound_size + check_size }

fn Layout.width(self, index: Int) -> Width {
  proved require 0 <= index < @scheme.moduli.size

  (@scheme.moduli[index] - 1).bit_width()
}

// Returns the share that holds these remainders, with any impossible one reduced.
pub fn Layout.write(self, index: Int, bounds: Range, remainders: [Int]) -> List<u8> {
  proved require 0 <= index < @scheme.moduli.size, @scheme.range.covers(bounds)

  reduced = remainders.map(remainder => remainder.floor_mod(@scheme.moduli[index]))
  @write_heading(index, Heading { count: remainders.size, bounds }) + pack(reduced, @width(index))
}

fn Layout.write_heading(self, index: Int, heading: Heading) -> List<u8> {
  proved require index >= 0, @scheme.range.covers(heading.bounds)

  var bytes = List<u8>()
  bytes.extend(magic)
  bytes.extend(@fingerprint)
  bytes.put_be64(u64(index))
  bytes.put_be64(u64(heading.count))
  bytes.extend(@write_bound(heading.bounds.low))
  bytes.extend(@write_bound(heading.bounds.high))
  bytes.put_be32(crc.crc32(0, bytes))
  bytes
}

fn Layout.write_bound(self, bound: Integer) -> List<u8> {
  proved require @scheme.range.holds(bound.value())

  bound.sub(@scheme.range.low).magnitude.padded_bytes(@bound_size) else never
}

// Returns what a share for this position says of its list, or none if it's spoiled on its own.
pub fn Layout.read_heading(self, index: Int, share: [u8]) -> Heading? {
  proved require 0 <= index < @scheme.moduli.size

  if share.size < @heading_size() { return none }
  count = try Size.of(share.load_be64(count_offset))
  if share.size - @heading_size() != packed_size(count, @width(index)) { return none }

  low = @read_bound(share, bounds_offset)
  high = @read_bound(share, bounds_offset + @bound_size)
  bounds = Range.from_big(low, high) catch _ { return none }
  if not @scheme.range.covers(bounds) or (count == 0 and bounds != @scheme.range) { return none }

  // Writing the heading again tests its magic, fingerprint, position and check all at once.
  heading = Heading { count, bounds }
  if share.starts_with(@write_heading(index, heading)) { heading } else { none }
}

fn Layout.read_bound(self, share: [u8], at: Int) -> Integer {
  proved require 0 <= at <= share.size - @bound_size

  @scheme.range.low.add(Nat.from_bytes(share[at..at + @bound_size]).to_integer())
}

// Returns what a share holds for the number at `place`, which may be an impossible remainder.
pub fn Layout.remainder(self, index: Int, share: [u8], place: Size) -> Int {
  proved require 0 <= index < @scheme.moduli.size
  require (place + 1) * @width(index) <= 8 * (share.size - @heading_size())

  unpack(share[@heading_size()..], @width(index), place)
}
