// Asks widths of up to 20 bits for more than they can hold, under limits on time.
import big { Integer }
import remainders { Faults, PartBits, Range, Scheme }
import tasks

// Returns the highest power of each prime that fits, in rising order. No moduli hold more.
fn prime_powers(limit: Size) -> List<Int> {
  var is_composite = List.filled(limit + 1, false), powers = List<Int>()
  for prime in 2..=limit {
    if is_composite[prime] { continue }
    for times in prime..=limit / prime { is_composite[prime * times] = true }

    var power = prime
    while power * prime <= limit { power *= prime }
    powers.push(power)
  }

  powers.sorted()
}

fn product(factors: [Int]) -> Integer {
  var total = Integer.from_int(1)
  for factor in factors { total = total.mul_int(factor) }
  total
}

fn is_refused_within(limit: Duration, range: Range, part_bits: PartBits, faults: Faults) -> Bool {
  is_refused = tasks.isolated(limits: tasks.Limits { cpu: :total(limit) }, () => {
    _ = Scheme(range, part_bits, faults) catch refusal { return refusal is :parts_too_narrow }
    false
  })

  if not is_refused {
    Log.line("{faults.spares()} spares of {part_bits} bits weren't refused as too narrow")
  }

  is_refused
}

// Each should take a second at most.
fn refuses_too_many_missing() -> Bool {
  [(18, 30_000), (18, 22_999), (20, 100_000)].all(((part_bits, missing)) => {
    is_refused_within(5s, Range(0, 1000), part_bits, Faults { missing })
  })
}

// The slowest should take a second, or three in the unoptimized build that a script gets.
fn refuses_one_number_too_many(part_bits: PartBits) -> Bool {
  powers = prime_powers(1 << part_bits)
  count = powers.size

  // The moduli can run out for the range's sake, the faults', or both.
  all_faults = [
    Faults {},
    Faults { wrong: count / 4 },
    Faults { missing: count - 1 },
    Faults { missing: count },
  ]
  all_faults.all(faults => {
    range = Range.from_big(Integer.from_int(0), product(powers[..count - faults.spares()]))
    is_refused_within(15s, range, part_bits, faults)
  })
}

fn main() -> u8 {
  if not refuses_too_many_missing() { return 1 }
  for part_bits in 1..=20 {
    if not refuses_one_number_too_many(part_bits) { return 1 }
  }

  0
}
