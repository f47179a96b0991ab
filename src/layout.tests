import codec
import ./scheme { Faults }

// Its moduli are 241, 247, 251, 253, 255 and 256.
fn byte_layout() -> Layout {
  Layout(Scheme(Range(-1_000_000, 1_000_000), 8, Faults { missing: 1, wrong: 1 }))
}

fn example() -> List<u8> { byte_layout().write(4, Range(-10, 5000), [235, 0, 248]) }

// Stored shares depend on these bytes. A program in Python worked them out from FORMAT.md.
test "the example in FORMAT.md" {
  fields = [
    "52525301",
    "bac25b56e12ba031ca2983d0d8b967be",
    "d3fba66e2324011f21776073fa30751c",
    "0000000000000004",
    "0000000000000003",
    "0f4236",
    "0f55c8",
    "c613556f",
    "eb00f8",
  ]

  expect codec.hex(example()) == fields.join("")
  expect byte_layout().read_heading(4, example()) == Heading { count: 3, bounds: Range(-10, 5000) }
  expect [0, 1, 2].map(place => byte_layout().remainder(4, example(), place)) == [235, 0, 248]
}

test "any one changed byte of a heading is caught" {
  layout = byte_layout()
  share = example()
  for at in 0..layout.heading_size() {
    for change in 1..=255 {
      var bytes = copy share
      bytes[at] ^= u8(change)
      expect layout.read_heading(4, bytes) is none
    }
  }
}

test "a share that's cut short anywhere, or is too long, has no heading" {
  for size in 0..example().size {
    expect byte_layout().read_heading(4, example()[..size]) is none
  }

  expect byte_layout().read_heading(4, example() + [0]) is none
}

// Returns a share with any count and offsets, whose check is right.
fn forged(count: u64, low: u32, high: u32, body: [u8]) -> List<u8> {
  var bytes = copy example()[..44]
  bytes.put_be64(count)
  bytes.extend(low.be_bytes()[1..])
  bytes.extend(high.be_bytes()[1..])
  bytes.put_be32(crc.crc32(0, bytes))
  bytes + body
}

test "a heading with the right check still has to make sense" {
  layout = byte_layout()
  expect forged(3, 999_990, 1_005_000, [235, 0, 248]) == example()
  expect layout.read_heading(4, forged(0, 0, 2_000_000, [])) is not none

  expect layout.read_heading(4, forged(1, 6, 5, [0])) is none
  expect layout.read_heading(4, forged(1, 0, 2_000_001, [0])) is none
  expect layout.read_heading(4, forged(0, 0, 5, [])) is none

  // Eight times the last two wraps around to 8.
  count = each(u64(0), 2, 1 << 56, u64.max_value(), (1 << 61) + 1, (u64(1) << 63) + 1)
  expect layout.read_heading(4, forged(count, 0, 2_000_000, [0])) is none
}

test "a range of one number, or of huge ones, has bounds that come back" {
  huge = Integer.from_int(-3).pow(201)
  range = each(Range(0, 0), Range(-5, -5), Range(0, 256), Range.from_big(huge, huge.neg()))
  layout = Layout(Scheme(range, 64, Faults { wrong: 1 }))
  bounds = each(range, Range.from_big(range.high, range.high))
  share = layout.write(0, bounds, [-1])
  expect layout.read_heading(0, share) == Heading { count: 1, bounds }
  expect layout.remainder(0, share, 0) == layout.scheme.moduli[0] - 1
}
