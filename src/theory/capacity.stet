// Why no moduli hold more than the prime powers do. Nothing here is compiled.
//
// Every modulus divides the product of the highest powers of all the primes. Giving up one of those
// powers as a spare rules out at most one of a rival list's moduli, since only one of them can have
// its prime. The rival's others still divide what's left, and so their product does too.
import ../moduli { Candidates, Modulus, is_basis, is_enough, product }
import ./choice { taken }
import ./coprime { are_coprime }
import ./divisibility { divides }
import ./primes { has_one_prime, least_prime }

pub proof fn prime_powers_are_enough(rival: [Modulus], limit: Modulus, spares: Int, span: Int) {
  require is_basis(rival), is_enough(rival, spares, span)
  require every modulus in rival { modulus <= limit }
  claim is_enough(taken(2, limit, :prime_powers), spares, span)

  only_powers_are_taken(2, limit)
  powers = taken(2, limit, :prime_powers)
  prove every modulus in rival { divides(modulus, product(powers)) } by {
    every_number_divides(modulus, limit)
  }

  rival_holds_no_more(rival, powers, spares)
}

// If the prime powers run out, so does a scan of every number.
pub proof fn no_scan_holds_more(limit: Modulus, spares: Int, span: Int) {
  spec rival = taken(2, limit, :any_number)

  claim if is_enough(rival, spares, span) {
    is_enough(taken(2, limit, :prime_powers), spares, span)
  }

  a_basis_is_taken(2, limit, :any_number)
  if is_enough(rival, spares, span) { prime_powers_are_enough(rival, limit, spares, span) }
}

proof fn a_basis_is_taken(low: Int, limit: Modulus, candidates: Candidates) {
  claim is_basis(taken(low, limit, candidates))
  claim every modulus in taken(low, limit, candidates) { low <= modulus <= limit }
  decreases max(limit + 1 - low, 0)

  if low <= limit { a_basis_is_taken(low + 1, limit, candidates) }
}

// A prime power is taken just when the next power of its prime is past the limit.
pub proof fn only_highest_powers_are_taken(n: Modulus, limit: Modulus) {
  spec larger = taken(n + 1, limit, :prime_powers)

  claim if has_one_prime(n) {
    (n * least_prime(n) > limit) == every power in larger { are_coprime(n, power) }
  }

  if has_one_prime(n) {
    prime = least_prime(n)
    primes.next_power(n)
    if n * prime <= limit {
      its_prime_is_taken(n * prime, n + 1, limit)
    } else {
      only_powers_are_taken(n + 1, limit)
      a_basis_is_taken(n + 1, limit, :prime_powers)
      prove every power in larger { are_coprime(n, power) } by {
        if not are_coprime(n, power) { primes.no_power_between(n, power) }
      }
    }
  }
}

proof fn its_prime_is_taken(n: Int, low: Int, limit: Modulus) {
  require has_one_prime(n), 2 <= low <= n <= limit
  claim any power in taken(low, limit, :prime_powers) { divides(least_prime(n), power) }
  decreases n - low

  if low < n {
    its_prime_is_taken(n, low + 1, limit)
  } else {
    prove every power in taken(n + 1, limit, :prime_powers) {
      are_coprime(n, power) or divides(least_prime(n), power)
    } by {
      primes.shares_only_its_prime(n, power)
    }
  }
}

proof fn only_powers_are_taken(low: Int, limit: Modulus) {
  claim every power in taken(low, limit, :prime_powers) { has_one_prime(power) and low <= power }
  decreases max(limit + 1 - low, 0)

  if low <= limit { only_powers_are_taken(low + 1, limit) }
}

proof fn every_number_divides(n: Int, limit: Modulus) {
  require 1 <= n <= limit

  spec whole = product(taken(2, limit, :prime_powers))
  claim divides(n, whole)

  decreases n

  if has_one_prime(n) {
    every_power_divides(n, 2, limit)
  } else if n > 1 {
    power = primes.power_in(n, least_prime(n))
    rest = primes.without_factor(n, least_prime(n))
    primes.splits_in_two(n)
    every_number_divides(power, limit)
    every_number_divides(rest, limit)
    coprime.product_divides(power, rest, whole)
  }
}

// A prime power is only passed over if a higher power of its prime was taken.
proof fn every_power_divides(n: Int, low: Int, limit: Modulus) {
  require has_one_prime(n), 2 <= low <= n <= limit
  claim divides(n, product(taken(low, limit, :prime_powers)))
  decreases n - low

  larger = taken(low + 1, limit, :prime_powers)
  if low < n {
    every_power_divides(n, low + 1, limit)
  } else if larger.find_where(power => not are_coprime(n, power)) is some(at) {
    only_powers_are_taken(low + 1, limit)
    primes.smaller_power_divides(n, larger[at])
    member_divides(larger, at)

    // It divides that higher power, which divides the product.
    divisibility.factor_of_factor(n, larger[at], product(larger))
  }
}

proof fn member_divides(moduli: [Modulus], at: Int) {
  require 0 <= at < moduli.size
  claim divides(moduli[at], product(moduli))

  if at > 0 { member_divides(moduli[1..], at - 1) }
}

proof fn rival_holds_no_more(rival: [Modulus], powers: [Modulus], spares: Int) {
  require is_basis(rival), 0 <= spares < rival.size
  require every power in powers { has_one_prime(power) }
  require every modulus in rival { divides(modulus, product(powers)) }
  claim spares < powers.size
    and product(rival[..rival.size - spares]) <= product(powers[..powers.size - spares])
  decreases spares

  // A modulus divides the product, so that can't be 1.
  prove powers.size > 0

  if spares == 0 {
    basis_divides(rival, product(powers))
  } else {
    spare = powers[powers.size - 1]
    kept = powers[..powers.size - 1]
    at = ruled_out(rival, spare)
    product_from_end(powers)
    others_still_divide(rival, spare, product(kept))
    rival_holds_no_more(rival.without(at), kept, spares - 1)
    smallest_hold_least(rival, at, rival.size - spares)
  }
}

// The position of the modulus that has this power's prime. If none has, any position will do.
spec fn ruled_out(rival: [Modulus], power: Int) -> Int {
  rival.find_where(modulus => divides(least_prime(power), modulus)) else 0
}

proof fn others_still_divide(rival: [Modulus], power: Int, rest: Int) {
  require is_basis(rival), rival.size > 0, has_one_prime(power)
  require every modulus in rival { divides(modulus, rest * power) }

  spec at = ruled_out(rival, power)
  claim 0 <= at < rival.size
    and is_basis(rival.without(at))
    and every modulus in rival.without(at) { divides(modulus, rest) }

  prove every index in 0..rival.size {
    if index != at { divides(rival[index], rest) }
  } by {
    primes.shares_only_its_prime(power, rival[index])
    coprime.common_factor(least_prime(power), rival[min(index, at)], rival[max(index, at)])
    coprime.divides_other_factor(rival[index], rest, power)
  }
}

proof fn product_from_end(moduli: [Modulus]) {
  require moduli.size > 0
  claim product(moduli) == product(moduli[..moduli.size - 1]) * moduli[moduli.size - 1]

  if moduli.size > 1 { product_from_end(moduli[1..]) }
}

proof fn smallest_hold_least(moduli: [Modulus], at: Int, count: Int) {
  require is_basis(moduli), 0 <= at < moduli.size, 0 <= count < moduli.size
  claim product(moduli[..count]) <= product(moduli.without(at)[..count])

  larger_factors(moduli[..count], moduli.without(at)[..count])
}

proof fn larger_factors(a: [Modulus], b: [Modulus]) {
  require a.size == b.size, every index in 0..a.size { a[index] <= b[index] }
  claim product(a) <= product(b)

  if a.size > 0 { larger_factors(a[1..], b[1..]) }
}

// A multiple of each modulus is a multiple of their product.
proof fn basis_divides(moduli: [Modulus], n: Int) {
  require is_basis(moduli), every modulus in moduli { divides(modulus, n) }
  claim divides(product(moduli), n)

  if moduli.size > 0 {
    basis_divides(moduli[1..], n)
    coprime_to_product(moduli[0], moduli[1..])
    coprime.product_divides(product(moduli[1..]), moduli[0], n)
  }
}

proof fn coprime_to_product(n: Modulus, moduli: [Modulus]) {
  require every modulus in moduli { are_coprime(n, modulus) }
  claim are_coprime(product(moduli), n)

  if moduli.size > 0 {
    coprime_to_product(n, moduli[1..])
    coprime.product_is_coprime(moduli[0], product(moduli[1..]), n)
  }
}
