// Facts about primes and their powers. Nothing here is compiled.
import ./divisibility { divides }

// The smallest factor of `n` that's at least `start`, or `n` if there's none.
pub spec fn factor_from(n: Int, start: Int) -> Int {
  decreases max(n - start, 0)

  if start >= n { n } else if divides(start, n) { start } else { factor_from(n, start + 1) }
}

// The smallest prime that divides a number of 2 or more.
pub spec fn least_prime(n: Int) -> Int { factor_from(n, 2) }

// What's left of `n` once `factor` has been divided out as often as it can be.
pub spec fn without_factor(n: Int, factor: Int) -> Int {
  decreases max(n, 0)

  if n > 1 and factor > 1 and n % factor == 0 { without_factor(n / factor, factor) } else { n }
}

// Whether `n` is a prime, or a power of one.
pub spec fn has_one_prime(n: Int) -> Bool {
  opaque

  n >= 2 and without_factor(n, least_prime(n)) == 1
}

pub proof fn first_factor_is_found(n: Int, start: Int) {
  require 2 <= start <= n
  claim start <= factor_from(n, start) <= n and divides(factor_from(n, start), n)
  claim every smaller in start..factor_from(n, start) { not divides(smaller, n) }
  decreases n - start

  if start < n { first_factor_is_found(n, start + 1) }
}

// A number with no factor up to its square root is a prime.
pub proof fn prime_beyond_root(n: Int, root: Int) {
  require n >= 2, 0 <= root < least_prime(n), n < (root + 1) * (root + 1)
  claim least_prime(n) == n and has_one_prime(n)

  first_factor_is_found(n, 2)
  other = n / least_prime(n)
  divisibility.multiple(other, least_prime(n), n)
  product_grows(root + 1, root + 1, other, least_prime(n))
}
