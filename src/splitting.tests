import random
import ./scheme { Faults }

test "parts can arrive in any order, twice or not at all" {
  number = Encoded(byte_scheme(), 1000, Range(0, 5000))
  parts = number.parts()
  gathered = Encoded.from_parts(byte_scheme(), [5, 0, 3, 3, 1, 4].map(index => parts[index]))
  expect gathered == with_part(number, 2, none)
  expect gathered.parts().map(part => part.index) == [0, 1, 3, 4, 5]
}

test "a part that's garbled, and also arrives intact, is just one wrong part" {
  number = Encoded(byte_scheme(), 1000, Range(0, 5000))
  var parts = number.parts()
  parts.insert(each(0, 6), Part(byte_scheme(), 5, 7, number.bounds))
  expect Encoded.from_parts(byte_scheme(), parts).decode()
    == Decoded { value: Integer.from_int(1000), missing: [], wrong: [5] }
}

test "a disputed position holds a copy that was sent, so it still fits in a byte" {
  number = Encoded(byte_scheme(), 1000, Range(0, 5000))
  var parts = number.parts()
  parts.insert(each(0, 6), Part(byte_scheme(), 4, 7, number.bounds))
  gathered = Encoded.from_parts(byte_scheme(), parts)
  expect gathered.remainders == [36, 12, 247, 241, 7, 232]
  expect gathered.parts().map(part => part.remainder) == [36, 12, 247, 241, 7, 232]

  stored = Encoded.from_remainders(byte_scheme(), gathered.remainders, gathered.bounds)
  expect each(gathered, stored).decode()
    == Decoded { value: Integer.from_int(1000), missing: [], wrong: [4] }
}

test "a part that arrives in another's position leaves one missing and one wrong" {
  number = Encoded(byte_scheme(), 1000, Range(0, 5000))
  var parts = number.parts()
  parts[5] = Part(byte_scheme(), 4, parts[5].remainder, number.bounds)
  gathered = Encoded.from_parts(byte_scheme(), parts)
  expect gathered.remainders == [36, 12, 247, 241, 232, none]
  expect gathered.decode() == Decoded { value: Integer.from_int(1000), missing: [5], wrong: [4] }
}

test "two faulty holders can't stop recovery, whatever they send and however often" (
  value: i16,
  faulty: [Place; 2],
  noise: [List<i8>; 2],
  seed: u64,
) {
  scheme = Scheme(Range(-32_768, 32_767), 9, Faults { wrong: 2 })
  right = Encoded(scheme, value, scheme.range).parts()
  var parts = copy right, wrong = List<Int>(), rng = random.new(seed)
  for holder, index in faulty {
    for offset in noise[holder] {
      parts.push(Part(scheme, index, right[index].remainder + offset, scheme.range))
      if offset != 0 { wrong.push_unique(index) }
    }
  }

  rng.shuffle(edit parts)
  expect Encoded.from_parts(scheme, parts).decode()
    == Decoded { value: Integer.from_int(value), missing: [], wrong: wrong.sorted() }
}

type Disputable = Int where 0 <= it < 4

test "whatever bytes arrive, each gathered remainder is one that was sent for its position" (
  copies: List<(Disputable, u8)>,
) {
  // It tolerates a dispute in every position that's drawn.
  scheme = Scheme(Range(0, 255), 8, Faults { wrong: 4 })
  parts = copies.map(((place, byte)) => Part(scheme, place, byte, scheme.range))
  for index, held in Encoded.from_parts(scheme, parts).remainders {
    sent = parts.filter(part => part.index == index).map(part => part.remainder)
    expect if held is some(remainder) { sent.has(remainder) } else { sent.is_empty() }
  }
}

test "a disputed part goes through arithmetic, and more disputes than promised are refused" {
  scheme = byte_scheme()
  number = Encoded(scheme, 1000, Range(0, 1000))
  parts = number.parts() + [Part(scheme, 4, 7, number.bounds)]
  gathered = Encoded.from_parts(scheme, parts)
  expect gathered.remainders == [36, 12, 247, 241, 7, 232]
  expect gathered.mul(number).decode()
    == Decoded { value: Integer.from_int(1_000_000), missing: [], wrong: [4] }

  second = Part(scheme, 2, each(-1, 7), number.bounds)
  expect Encoded.from_parts(scheme, parts + [second]) fails :conflicting_parts(2)
}

test "a holder that skipped a sum is named, and its narrow bounds aren't believed" {
  nine = Encoded(byte_scheme(), 9, Range(0, 9))
  lazy = each(0..6)
  var parts = nine.add(nine).parts()
  parts[lazy] = nine.parts()[lazy]
  sum = Encoded.from_parts(byte_scheme(), parts)
  expect sum.bounds == Range(0, 18)
  expect sum.decode() == Decoded { value: Integer.from_int(18), missing: [], wrong: [lazy] }
}

test "gathered bounds are no wider than the parts' own, so the next sum is accepted" {
  scheme = byte_scheme()
  var parts = Encoded(scheme, 7, Range(0, 9)).parts()
  parts[each(0..3)] = Part(scheme, 0, 7, Range(-500_000, 8))
  parts.push(Part(scheme, 5, 7, Range(5, 500_000)))
  gathered = Encoded.from_parts(scheme, parts)
  expect gathered.bounds == Range(-500_000, 500_000)
  expect gathered.add(gathered).decode().value.to_int() == 14
}

test "one part with wide bounds widens the gathered number's, so the next sum is refused" {
  scheme = byte_scheme()
  var parts = Encoded(scheme, 1000, Range(0, 5000)).parts()
  parts[2] = Part(scheme, 2, parts[2].remainder, Range(0, 1_000_000))
  gathered = Encoded.from_parts(scheme, parts)
  expect gathered.bounds == Range(0, 1_000_000)
  expect gathered.decode() == Decoded { value: Integer.from_int(1000), missing: [], wrong: [] }

  one = Encoded(scheme, 1, Range(1, 1))
  expect gathered.add(one) fails :could_overflow(bounds) and bounds == Range(1, 1_000_001)
}

test "parts of two numbers, or of another scheme, aren't gathered" {
  scheme = byte_scheme()
  mixed = Encoded(scheme, 1, scheme.range).parts() + Encoded(scheme, 2, scheme.range).parts()
  expect Encoded.from_parts(scheme, mixed) fails :conflicting_parts(0)
  expect Encoded.from_parts(Scheme(scheme.range, 8, Faults {}), mixed) fails :different_schemes
}

expect Encoded.from_parts(byte_scheme(), []).decode() fails :too_many_missing
expect Encoded.from_parts(byte_scheme(), []).bounds == byte_scheme().range
