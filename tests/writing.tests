import remainders { Encoded, Faults, Part, Range, write_share, write_shares }
import ./samples { byte_scheme, sample_list, sample_slots, share_in, with_remainders }

test "a list is written as six small shares, which end with its remainders" {
  slots = sample_slots()
  expect slots.size == 6 and slots.all(slot => slot is some(share) and share.size <= 67)
  expect share_in(slots, 4).last_items(3) == [235, 0, 248]
}

test "only the bounds that cover the whole list are stored" {
  widened = [1000, 0, -7].map(value => Encoded(byte_scheme(), value, Range(-10, 5000)))
  expect write_shares(byte_scheme(), widened) == sample_slots()
}

test "an empty list has a share in every slot" {
  expect write_shares(byte_scheme(), [])
    == List.filled_by(6, index => some(write_share(byte_scheme(), index, [])))
}

test "a position that's missing from all the numbers leaves its slot empty" {
  number = with_remainders([36, none, 247, none, 235, 232])
  expect write_shares(byte_scheme(), [number, number]).map(slot => slot is none)
    == [false, true, false, true, false, false]
}

test "a position that's missing from only some numbers is refused" {
  damaged = with_remainders([36, none, 247, 241, -3, each(some(232), none)])
  zero = Encoded(byte_scheme(), 0, Range(0, 5000))
  expect write_shares(byte_scheme(), each([damaged, zero], [zero, damaged])) fails :partly_missing(
    1
  )
}

test "an impossible remainder is reduced" {
  impossible = each(-3, 252 + 255)
  reduced = write_shares(byte_scheme(), [with_remainders([36, none, 247, 241, 252, 232])])
  expect write_shares(byte_scheme(), [with_remainders([36, none, 247, 241, impossible, 232])])
    == reduced
  expect write_share(byte_scheme(), 4, [Part(byte_scheme(), 4, impossible, Range(0, 5000))])
    == share_in(reduced, 4)
}

test "a dispute isn't stored" {
  number = sample_list()[0]
  copies = number.parts() + [Part(byte_scheme(), 4, 240, number.bounds)]
  expect write_shares(byte_scheme(), [Encoded.from_parts(byte_scheme(), copies)])
    == write_shares(byte_scheme(), [number])
}

test "a worker writes the same share as the whole list has" {
  index = each(0..6)
  parts = sample_list().map(number => number.parts()[index])
  expect write_share(byte_scheme(), index, parts) == share_in(sample_slots(), index)
}

test "a number or part of another scheme is refused, even with the same moduli" {
  other = Encoded(byte_scheme(Faults { missing: 3 }), 5, Range(0, 5))
  expect write_shares(byte_scheme(), sample_list() + [other]) fails :different_schemes
  expect write_share(byte_scheme(), 0, [other.parts()[0]]) fails :different_schemes
}

test "a worker's parts have to be of its position, and the scheme has to have that" {
  parts = sample_list()[0].parts()
  expect write_share(byte_scheme(), 0, parts[..2]) fails :different_parts
  expect write_share(byte_scheme(), 6, parts[..1]) fails :no_such_part(6)
  expect write_share(byte_scheme(), -1, []) fails :no_such_part(-1)
}

test "no such part is refused before another scheme, and that before anything else" {
  partial = with_remainders([36, none, 247, 241, 235, 232])
  whole = Encoded(byte_scheme(), 1000, Range(0, 5000))
  other = Encoded(byte_scheme(Faults { missing: 3 }), 1000, Range(0, 5000))
  expect write_shares(byte_scheme(), [partial, whole, other]) fails :different_schemes
  expect write_shares(byte_scheme(), [partial, whole]) fails :partly_missing(1)

  stray = other.parts()[0]
  expect write_share(byte_scheme(), 6, [stray]) fails :no_such_part(6)
  expect write_share(byte_scheme(), 0, [whole.parts()[1], stray]) fails :different_schemes
}
