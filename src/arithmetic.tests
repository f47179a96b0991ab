import ./scheme { Faults }

test "an operation is judged by the bounds, and may go right up to the range's ends" {
  scheme = byte_scheme()
  low = Encoded(scheme, -1000, Range(-1000, 1000))
  expect low.mul(low).decode().value.to_int() == 1_000_000

  zero = Encoded(scheme, 0, Range(0, 1))
  expect low.mul(low).add(zero) fails :could_overflow(_)
  expect low.mul(low).sub(zero) fails :could_overflow(_)
  expect low.mul(low.add(zero)) fails :could_overflow(_)
}

test "a difference that could be negative is refused if the range has no negative numbers" {
  scheme = Scheme(Range(0, 1000), 8, Faults { wrong: 1 })
  digit = Encoded(scheme, 3, Range(0, 9))
  expect digit.sub(digit) fails :could_overflow(_)
  expect Encoded(scheme, 10, Range(9, 99)).sub(digit).decode().value.to_int() == 7
}

test "numbers of different schemes aren't combined, even if the moduli match" {
  other = Scheme(byte_scheme().range, 8, each(Faults { missing: 3 }, Faults {}))
  one = Encoded(byte_scheme(), 1, Range(0, 1))
  expect one.add(Encoded(other, 1, Range(0, 1))) fails :different_schemes
  expect one.add(Encoded(byte_scheme(), 1, Range(0, 1))).bounds == Range(0, 2)
}

test "faults in different parts of two numbers add up" {
  one = Encoded(byte_scheme(), 1, Range(0, 1))
  expect with_part(one, 0, none).add(with_part(one, 1, none)).decode() fails :too_many_missing
  expect with_part(one, 0, 9).add(with_part(one, 1, 9)).decode() fails :too_many_wrong
}

test "arithmetic reduces a remainder that's negative or too large, even when it adds 0" {
  scheme = byte_scheme()
  stored: List<Int?> = [-1, 247, 252, Int.min_value(), Int.max_value(), none]
  damaged = Encoded.from_remainders(scheme, stored, Range(0, 9))
  (zero, one) = (Encoded(scheme, 0, Range(0, 0)), Encoded(scheme, 1, Range(1, 1)))
  same = each(
    damaged.add(zero),
    zero.add(damaged),
    damaged.sub(zero),
    damaged.mul(one),
    one.mul(damaged),
  )
  expect same.remainders == [240, 0, 1, 135, 127, none]
  expect damaged.mul(zero).remainders == [0, 0, 0, 0, 0, none]
}

data Step { operation: Operation, operand: i8, noise: Int }

test "a calculation survives a part that's lost and one that's always garbled" (
  steps: List<Step>,
  lost: Place,
  garbled: Place,
) {
  scheme = byte_scheme()
  var total = with_part(Encoded(scheme, 1, Range(0, 1)), lost, none), expected = 1
  for step in steps {
    value = Int(step.operand)
    operand = with_part(Encoded(scheme, value, Range(value - 1, value + 2)), garbled, step.noise)
    total = match step.operation {
      :add => total.add(operand)
      :sub => total.sub(operand)
      :mul => total.mul(operand)
    } catch :could_overflow(_) {
      continue
    }

    expected = match step.operation {
      :add => expected + value
      :sub => expected - value
      :mul => expected * value
    }

    decoded = total.decode()
    expect decoded.value.to_int() == expected and decoded.missing == [lost]

    // Noise can happen to land on the right remainder.
    is_off =
      total.remainders[garbled] is some(part) and part != expected.floor_mod(scheme.moduli[garbled])
    expect if is_off { decoded.wrong == [garbled] } else { decoded.wrong.is_empty() }
  }
}

test "remainders that are all -1 can't be decoded, but go into a sum as the number -1" {
  impossible = Encoded.from_remainders(byte_scheme(), [-1, -1, -1, -1, -1, -1], Range(-10, 5000))
  expect impossible.decode() fails :too_many_wrong

  sum = impossible.add(Encoded(byte_scheme(), 1000, Range(0, 5000)))
  expect sum.remainders == [35, 11, 246, 240, 234, 231]
  expect sum.decode() == Decoded { value: Integer.from_int(999), missing: [], wrong: [] }
}
