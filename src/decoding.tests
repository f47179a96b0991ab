import random
import ./scheme { Faults }

fn received(remainders: [Int?]) -> Encoded {
  scheme = byte_scheme()
  Encoded.from_remainders(scheme, remainders, scheme.range)
}

test "any Int comes back, whichever two parts are missing" (value: Int) {
  all = Range(Int.min_value(), Int.max_value())
  scheme = Scheme(all, 32, Faults { missing: 2 })
  second = each(1..5)
  first = each(0..second)
  var remainders = Encoded(scheme, value, all).remainders
  (remainders[first], remainders[second]) = (none, none)
  expect Encoded.from_remainders(scheme, remainders, all).decode()
    == Decoded { value: Integer.from_int(value), missing: [first, second], wrong: [] }
}

// These are the parts of 1000.
expect received([36, 12, 247, 241, 235, 232]).decode().value.to_int() == 1000
expect received([36, none, 247, none, 235, 232]).decode() fails :too_many_missing
expect received([37, 12, 247, 241, 235, 233]).decode() fails :too_many_wrong

test "a wrong part is named, even if it's no remainder at all" {
  bad = each(0, 13, -1, 12 + 247, Int.min_value(), Int.max_value())
  expect received([36, bad, 247, none, 235, 232]).decode()
    == Decoded { value: Integer.from_int(1000), missing: [3], wrong: [1] }
}

test "a number outside the bounds isn't an answer" {
  parts: List<Int?> = [36, 12, 247, 241, 235, 232]
  expect Encoded.from_remainders(byte_scheme(), parts, Range(0, 999)).decode() fails :too_many_wrong
}

// The plain way to decode, which tries every number from `low` to `high`.
fn explanations(
  parts: [Int?],
  moduli: [Int],
  low: Int,
  high: Int,
  faults: Faults,
) -> List<Decoded> {
  var found = List<Decoded>()
  for value in low..=high {
    var missing = List<Int>(), wrong = List<Int>()
    for index, part in parts {
      if part is none {
        missing.push(index)
      } else if part != value.floor_mod(moduli[index]) {
        wrong.push(index)
      }
    }

    if missing.size <= faults.missing and wrong.size <= faults.wrong {
      found.push(Decoded { value: Integer.from_int(value), missing, wrong })
    }
  }

  found
}

fn expect_plain_answer(scheme: Scheme, parts: [Int?], low: Int, high: Int) {
  number = Encoded.from_remainders(scheme, parts, Range(low, high))
  expected =
    explanations(parts, scheme.moduli.map(modulus => Int(modulus)), low, high, scheme.faults)
  if parts.count(part => part is none) > scheme.faults.missing {
    expect number.decode() fails :too_many_missing
  } else if expected.is_empty() {
    expect number.decode() fails :too_many_wrong
  } else {
    expect expected == [number.decode()]
  }
}

// The moduli are as uneven as any, and the range is all that they hold, so there's no slack.
test "every list of 3-bit parts decodes as it does by trying each number" {
  faults = each(Faults { wrong: 1 }, Faults { missing: 2 })
  scheme = Scheme(Range(-4, 10), 3, faults)
  expect scheme.moduli == [3, 5, 7, 8]
  for digits in 0..9.pow(4) {
    parts = List
      .filled_by(4, place => digits / 9.pow(place) % 9)
      .map(n => if n < 8 { some(n) } else { none })
    expect_plain_answer(scheme, parts, -4, 10)
  }
}

// A rival's parts agree with each other, which makes them the hardest wrong ones to tell.
type Fate = kept | lost | from_rival | garbled(u8)

test "damage of any size decodes as it does by trying each number" (
  value: u8,
  rival: u8,
  fates: [Fate; 6],
) {
  faults = each(Faults { wrong: 2 }, Faults { missing: 2, wrong: 1 }, Faults { missing: 4 })
  scheme = Scheme(Range(0, 34), 4, faults)
  parts = List.filled_by(6, index => match fates[index] {
    :kept => some(Int(value) % 35 % scheme.moduli[index])
    :lost => none
    :from_rival => some(Int(rival) % 35 % scheme.moduli[index])
    :garbled(byte) => some(Int(byte))
  })

  expect_plain_answer(scheme, parts, 0, 34)
}

test "a wide number survives all the damage that was promised" (seed: u64, bytes: [u8; 12]) {
  var rng = random.new(seed)
  limit = Integer.from_int(1).shl(95)
  range = Range.from_big(limit.neg(), limit)
  faults = Faults { missing: rng.below(5), wrong: rng.below(7) }
  scheme = Scheme(range, 8 + rng.below(57), faults)
  value = [Integer.from_signed_bytes(bytes), range.low, range.high][rng.below(3)]

  var parts = Encoded.from_big(scheme, value, range).remainders
  var places = List.filled_by(parts.size, index => Int(index))
  rng.shuffle(edit places)
  missing = places.first_items(faults.missing).sorted()
  wrong = places.last_items(faults.wrong).sorted()
  for index in missing { parts[index] = none }
  for index in wrong {
    parts[index] = parts[index].map(part => part ^ (1 + rng.below(255)))
  }

  expect Encoded.from_remainders(scheme, parts, range).decode() == Decoded { value, missing, wrong }
}
