// Picks moduli with no common factors.
import big { Integer }
import ./theory/choice { chosen, scanned, taken }
import ./theory/coprime { are_coprime }
import ./theory/primes { has_one_prime, least_prime }

pub type Modulus = Int where it >= 2

// Whether the moduli are in rising order, and no two have a common factor.
pub spec fn is_basis(moduli: [Modulus]) -> Bool {
  every j in 0..moduli.size {
    every i in 0..j { moduli[i] < moduli[j] and are_coprime(moduli[i], moduli[j]) }
  }
}

pub spec fn product(moduli: [Modulus]) -> Int {
  claim result >= 1

  if moduli.size == 0 { 1 } else { moduli[0] * product(moduli[1..]) }
}

// Whether the moduli still tell apart numbers that differ by up to `span`, after they have lost
// the last `spares`. Those are the largest, so losing any others does less harm.
pub spec fn is_enough(moduli: [Modulus], spares: Int, span: Int) -> Bool {
  0 <= spares < moduli.size and product(moduli[..moduli.size - spares]) > span
}

// Returns moduli of at most `limit`, or none if there aren't enough of those.
//
// Stored parts can only be read with the moduli that made them, so this choice must never change.
pub fn pick(limit: Modulus, spares: Int, span: Integer) -> List<Modulus>? {
  require spares >= 0
  claim result == chosen(limit, spares, span.value())
  claim if result is some(moduli) {
    is_basis(moduli)
      and is_enough(moduli, spares, span.value())
      and every modulus in moduli { modulus <= limit }
  }

  // The largest numbers hold the most, but one such as 255 uses up three primes. If that leaves too
  // few, one modulus for each prime goes as far as any choice can.
  scan(limit, spares, span, :any_number) else scan(limit, spares, span, :prime_powers)
}

pub type Candidates = any_number | prime_powers

// Counts down from `limit`, and takes each candidate that shares no factor with an earlier one.
fn scan(limit: Modulus, spares: Int, span: Integer, candidates: Candidates) -> List<Modulus>? {
  require spares >= 0
  claim result == scanned(limit, spares, span.value(), candidates)
  claim if result is some(found) {
    is_basis(found)
      and is_enough(found, spares, span.value())
      and every modulus in found { modulus <= limit }
  }

  if spares >= limit { return none }
  var moduli = List<Modulus>(), capacity = Integer.from_int(1), candidate: Int = limit
  while candidate >= 2 {
    invariant candidate <= limit and every modulus in moduli { candidate < modulus <= limit }
    invariant is_basis(moduli)
    invariant capacity.value() == product(moduli[..max(moduli.size - spares, 0)])
    invariant candidate >= 1 and moduli == taken(candidate + 1, limit, candidates)
    invariant not is_enough(moduli, spares, span.value())

    is_wanted = candidates is :any_number or is_prime_power(candidate)
    if is_wanted and shares_no_factor(candidate, moduli) {
      moduli.insert(0, candidate)
      if moduli.size > spares {
        capacity = capacity.mul_int(candidate)
        if capacity.compare(span) > 0 {
          proof choice.stopping_early(candidate, limit, spares, span.value(), candidates)
          return moduli
        }
      }
    }

    candidate -= 1
  }

  none
}

fn shares_no_factor(candidate: Modulus, moduli: [Modulus]) -> Bool {
  claim result == every modulus in moduli { are_coprime(candidate, modulus) }

  // The largest were taken first, so they have the small primes, which rule out most candidates.
  moduli.find_last_where(modulus => candidate.gcd(modulus) != 1) is none
}

// Trial division is quick enough, since this only runs after a scan has been through every number.
fn is_prime_power(n: Modulus) -> Bool {
  claim result == has_one_prime(n)

  proof primes.first_factor_is_found(n, 2)
  for factor in 2..=n.isqrt() {
    invariant factor <= least_prime(n)

    if n % factor != 0 { continue }
    prove factor == least_prime(n)
    var rest: Int = n
    while rest > 1 and rest % factor == 0 { rest /= factor }

    return rest == 1
  }

  proof primes.prime_beyond_root(n, n.isqrt())
  true
}
