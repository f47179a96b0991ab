fn picked(limit: Int, spares: Size, span: Int) -> List<Modulus>? {
  pick(limit, spares, Integer.from_int(span))
}

// Users have stored parts that depend on these exact choices.
expect picked(256, 3, 2_000_000) == [241, 247, 251, 253, 255, 256]
expect picked(16, 2, 1000) == [7, 11, 13, 15, 16]
expect picked(16, 2, 1001) == [5, 7, 9, 11, 13, 16]

test "one more modulus is taken just when the values outnumber the product" {
  expect picked(256, 0, 255) == [256]
  expect picked(256, 0, 256) == [255, 256]
  expect picked(2, 0, 1) == [2]
  expect picked(2, 0, 2) is none
}

expect picked(256, 1, 0) == [255, 256]
expect picked(1 << 32, 1 << 40, 1) is none

test "the prime powers up to 32" {
  n = each(2..=32)
  expect is_highest_power(n, n)
    == [2, 3, 4, 5, 7, 8, 9, 11, 13, 16, 17, 19, 23, 25, 27, 29, 31, 32].has(n)
  expect is_highest_power(n, 32) == [7, 11, 13, 17, 19, 23, 25, 27, 29, 31, 32].has(n)
}

// Tries every set of coprime moduli that goes on from `taken` with numbers up to `limit`. Returns
// the most values that any of them tells apart without its spares, or 0 if all are too short.
fn best_capacity(taken: List<Int>, limit: Int, spares: Size) -> Int {
  var best = 0
  if taken.size > spares {
    best = 1
    for modulus in taken[spares..] { best *= modulus }
  }

  for next in 2..=limit {
    if taken.all(modulus => modulus.gcd(next) == 1) {
      best = max(best, best_capacity(taken + [next], next - 1, spares))
    }
  }

  best
}

test "picking gives up only if no moduli would do" {
  limit = each(2, 4, 8, 16)
  spares = each(0..8)
  best = best_capacity([], limit, spares)
  expect picked(limit, spares, best) is none
  if best > 0 { expect picked(limit, spares, best - 1) is not none }
}
