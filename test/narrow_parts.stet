// Asks each width of up to 20 bits for just more than it can hold, under a limit on time.
import big { Integer }
import remainders { Faults, PartBits, Range, Scheme }
import tasks

// Returns the highest power of each prime that fits, in rising order. No moduli hold more.
fn prime_powers(limit: Size) -> List<Int> {
  var is_composite = List.filled(limit + 1, false), powers = List<Int>()
  for prime in 2..=limit {
    if is_composite[prime] { continue }
    for times in prime..=limit / prime { is_composite[prime * times] = true }

    var power = prime
    while power * prime <= limit { power *= prime }
    powers.push(power)
  }

  powers.sorted()
}

fn product(factors: [Int]) -> Integer {
  var total = Integer.from_int(1)
  for factor in factors { total = total.mul_int(factor) }
  total
}

// The slowest should take a second, or three in the unoptimized build that a script gets.
fn is_refused_quickly(range: Range, part_bits: PartBits, faults: Faults) -> Bool {
  tasks.isolated(limits: tasks.Limits { cpu: :total(15s) }, () => {
    _ = Scheme(range, part_bits, faults) catch refusal { return refusal is :parts_too_narrow }
    false
  })
}

fn main() -> u8 {
  for part_bits in 1..=20 {
    powers = prime_powers(1 << part_bits)
    count = powers.size

    // The moduli can run out for the range's sake, the faults', or both.
    for faults in [
      Faults {},
      Faults { wrong: count / 4 },
      Faults { missing: count - 1 },
      Faults { missing: count },
    ] {
      // It has one number more than the moduli can tell apart.
      range = Range.from_big(Integer.from_int(0), product(powers[..count - faults.spares()]))
      if not is_refused_quickly(range, part_bits, faults) {
        Log.line("{faults.spares()} spares of {part_bits} bits weren't refused as too narrow")
        return 1
      }
    }
  }

  0
}
