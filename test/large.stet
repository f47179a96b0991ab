// Squares a number of about 10,000 bits in encoded form, with 40 parts missing and 40 others wrong.
import big { Integer }
import remainders { Encoded, Faults, Range, Scheme }

const fault_count = 40

fn main() -> u8 {
  limit = Integer.from_int(1).shl(10_000)
  range = Range.from_big(limit.mul(limit).neg(), limit.mul(limit))
  scheme = Scheme(range, 32, Faults { missing: fault_count, wrong: fault_count })
  value = Integer.from_int(-3).pow(6301)
  number = Encoded.from_big(scheme, value, Range.from_big(limit.neg(), limit))

  missing = List.filled_by(fault_count, n => 7 * n)
  wrong = List.filled_by(fault_count, n => 7 * n + 3)
  var received = copy number.remainders
  for index in missing { received[index] = none }
  for index in wrong { received[index] = received[index].map(part => part + 1) }

  decoded = Encoded.from_remainders(scheme, received, number.bounds).mul(number).decode()
  if decoded.value != value.mul(value) or decoded.missing != missing or decoded.wrong != wrong {
    Log.line("the square or its faults came back wrong")
    return 1
  }

  0
}
