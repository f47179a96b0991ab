// Facts about primes and their powers. Nothing here is compiled.
import ./coprime { are_coprime }
import ./divisibility { divides }

// The smallest factor of `n` that's at least `start`, or `n` if there's none.
pub spec fn factor_from(n: Int, start: Int) -> Int {
  decreases max(n - start, 0)

  if start >= n { n } else if divides(start, n) { start } else { factor_from(n, start + 1) }
}

// The smallest prime that divides a number of 2 or more.
pub spec fn least_prime(n: Int) -> Int { factor_from(n, 2) }

// What's left of `n` once `factor` has been divided out as often as it can be.
pub spec fn without_factor(n: Int, factor: Int) -> Int {
  decreases max(n, 0)

  if n > 1 and factor > 1 and n % factor == 0 { without_factor(n / factor, factor) } else { n }
}

// Whether `n` is a prime, or a power of one.
pub spec fn has_one_prime(n: Int) -> Bool {
  opaque

  n >= 2 and without_factor(n, least_prime(n)) == 1
}

pub proof fn first_factor_is_found(n: Int, start: Int) {
  require 2 <= start <= n
  claim start <= factor_from(n, start) <= n and divides(factor_from(n, start), n)
  claim every smaller in start..factor_from(n, start) { not divides(smaller, n) }
  decreases n - start

  if start < n { first_factor_is_found(n, start + 1) }
}

// A number with no factor up to its square root is a prime.
pub proof fn prime_beyond_root(n: Int, root: Int) {
  require n >= 2, 0 <= root < least_prime(n), n < (root + 1) * (root + 1)
  claim least_prime(n) == n and has_one_prime(n)

  first_factor_is_found(n, 2)
  other = n / least_prime(n)
  divisibility.multiple(other, least_prime(n), n)
}

// A prime power shares a factor with just the multiples of its prime.
pub proof fn shares_only_its_prime(power: Int, other: Int) {
  require has_one_prime(power), other > 0
  claim least_prime(power) >= 2
  claim are_coprime(power, other) == not divides(least_prime(power), other)

  prime = least_prime(power)
  if not divides(prime, other) {
    prime_is_coprime(power, other)
    power_is_coprime(power, prime, other)
  }
}

proof fn prime_is_coprime(n: Int, other: Int) {
  require n >= 2, other > 0, not divides(least_prime(n), other)
  claim are_coprime(least_prime(n), other)

  prime = least_prime(n)
  first_factor_is_found(n, 2)
  prove every factor in 2..prime { prime % factor != 0 } by {
    divisibility.factor_of_factor(factor, prime, n)
  }
}

proof fn power_is_coprime(power: Int, base: Int, other: Int) {
  require without_factor(power, base) == 1, are_coprime(base, other)
  claim are_coprime(power, other)
  decreases max(power, 0)

  if power > 1 {
    power_is_coprime(power / base, base, other)
    coprime.product_is_coprime(power / base, base, other)
  }
}

// Of two prime powers that share a factor, the smaller divides the larger.
pub proof fn smaller_power_divides(smaller: Int, larger: Int) {
  require has_one_prime(smaller), has_one_prime(larger), smaller <= larger
  require not are_coprime(smaller, larger)
  claim divides(smaller, larger)

  shares_only_its_prime(smaller, larger)
  shares_only_its_prime(larger, smaller)
  first_factor_is_found(smaller, 2)
  first_factor_is_found(larger, 2)

  // Each one's prime divides the other, so neither prime can be the smaller.
  prove least_prime(smaller) == least_prime(larger)
  powers_of_one_base(smaller, larger, least_prime(smaller))
}

proof fn powers_of_one_base(smaller: Int, larger: Int, base: Int) {
  require without_factor(smaller, base) == 1, without_factor(larger, base) == 1, smaller <= larger
  claim divides(smaller, larger)
  decreases max(smaller, 0)

  if smaller > 1 {
    powers_of_one_base(smaller / base, larger / base, base)
    divisibility.multiple(smaller, larger / base / (smaller / base), larger)
  }
}

// A prime power times its prime is a power of the same prime.
pub proof fn next_power(n: Int) {
  spec prime = least_prime(n)

  require has_one_prime(n)

  claim prime >= 2 and least_prime(n * prime) == prime and has_one_prime(n * prime)

  first_factor_is_found(n, 2)
  first_factor_is_found(n * prime, 2)
  divisibility.multiple(prime, n, n * prime)
  least = least_prime(n * prime)
  if least < prime {
    prime_is_coprime(n, least)
    coprime.divides_other_factor(least, n, prime)
  }
}

// No power of a prime lies between one and the next.
pub proof fn no_power_between(smaller: Int, larger: Int) {
  require has_one_prime(smaller), has_one_prime(larger), smaller < larger
  require not are_coprime(smaller, larger)
  claim smaller * least_prime(smaller) <= larger

  smaller_power_divides(smaller, larger)
  shares_only_its_prime(larger, smaller)
  first_factor_is_found(smaller, 2)
  first_factor_is_found(larger, 2)
  times = larger / smaller
  divisibility.multiple(times, smaller, larger)

  // Their ratio is a factor of the larger, so it's at least their prime.
  prove least_prime(smaller) <= least_prime(larger) <= times
}

// The highest power of `factor` that divides `n`.
pub spec fn power_in(n: Int, factor: Int) -> Int {
  decreases max(n, 0)

  if n > 1 and factor > 1 and n % factor == 0 { factor * power_in(n / factor, factor) } else { 1 }
}

// A number with several primes is the product of two smaller ones with no common factor.
pub proof fn splits_in_two(n: Int) {
  require n >= 2, not has_one_prime(n)

  spec power = power_in(n, least_prime(n))
  spec rest = without_factor(n, least_prime(n))
  claim n == power * rest and 1 <= power < n and 1 <= rest < n and are_coprime(power, rest)

  prime = least_prime(n)
  dividing_out(n, prime)
  prime_is_coprime(n, rest)
  power_is_coprime(power, prime, rest)
}

proof fn dividing_out(n: Int, factor: Int) {
  require n >= 1, factor >= 2

  spec power = power_in(n, factor)
  spec rest = without_factor(n, factor)
  claim n == power * rest and power >= 1 and 1 <= rest <= n
  claim without_factor(power, factor) == 1 and not divides(factor, rest)

  decreases n

  if n > 1 and n % factor == 0 { dividing_out(n / factor, factor) }
}
