// Picks moduli with no common factors.
import big { Integer }
import ./theory/capacity { no_scan_holds_more, only_highest_powers_are_taken }
import ./theory/choice { chosen, scanned, taken }
import ./theory/coprime { are_coprime }
import ./theory/primes { has_one_prime, least_prime }

pub type Modulus = Int where it >= 2

// Whether the moduli are in rising order, and no two have a common factor.
pub spec fn is_basis(moduli: [Modulus]) -> Bool {
  every j in 0..moduli.size {
    every i in 0..j { moduli[i] < moduli[j] and are_coprime(moduli[i], moduli[j]) }
  }
}

pub spec fn product(moduli: [Modulus]) -> Int {
  claim result >= 1

  if moduli.size == 0 { 1 } else { moduli[0] * product(moduli[1..]) }
}

// Whether the moduli still tell apart numbers that differ by up to `span`, after they have lost
// the last `spares`. Those are the largest, so losing any others does less harm.
pub spec fn is_enough(moduli: [Modulus], spares: Int, span: Int) -> Bool {
  0 <= spares < moduli.size and product(moduli[..moduli.size - spares]) > span
}

// Returns moduli of at most `limit`, or none if there aren't enough of those.
//
// Stored parts can only be read with the moduli that made them, so this choice must never change.
pub fn pick(limit: Modulus, spares: Int, span: Integer) -> List<Modulus>? {
  require spares >= 0
  claim result == chosen(limit, spares, span.value())
  claim if result is some(moduli) {
    is_basis(moduli)
      and is_enough(moduli, spares, span.value())
      and every modulus in moduli { modulus <= limit }
  }

  // A scan of every number compares each pair of its moduli, which is slow when it needs nearly
  // all. The prime powers are quick to scan, and if they run out, so does any other choice.
  proof no_scan_holds_more(limit, spares, span.value())
  if could_run_out(limit, spares, span) and scan(limit, spares, span, :prime_powers) is none {
    return none
  }

  // The largest numbers hold the most, but one such as 255 uses up three primes. If that leaves too
  // few, one modulus for each prime goes as far as any choice can.
  scan(limit, spares, span, :any_number) else scan(limit, spares, span, :prime_powers)
}

// Whether the spares and the span take `limit` bits or more. From a limit of 7 on, the prime powers
// hold at least that many between them (Nair, 1982). Only the speed of picking depends on this.
fn could_run_out(limit: Modulus, spares: Int, span: Integer) -> Bool {
  i128(spares) * limit.bit_width() + span.magnitude.bit_length() >= limit
}

pub type Candidates = any_number | prime_powers

// Counts down from `limit`, and takes each candidate that shares no factor with an earlier one.
fn scan(limit: Modulus, spares: Int, span: Integer, candidates: Candidates) -> List<Modulus>? {
  require spares >= 0
  claim result == scanned(limit, spares, span.value(), candidates)
  claim if result is some(found) {
    is_basis(found)
      and is_enough(found, spares, span.value())
      and every modulus in found { modulus <= limit }
  }

  if spares >= limit { return none }
  var falling = List<Modulus>(), capacity = Integer.from_int(1), candidate: Int = limit
  while candidate >= 2 {
    spec moduli = falling.reversed()

    invariant candidate <= limit and every modulus in moduli { candidate < modulus <= limit }
    invariant is_basis(moduli)
    invariant capacity.value() == product(moduli[..max(moduli.size - spares, 0)])
    invariant candidate >= 1 and moduli == taken(candidate + 1, limit, candidates)
    invariant not is_enough(moduli, spares, span.value())

    proof only_highest_powers_are_taken(candidate, limit)
    is_taken = match candidates {
      :any_number => shares_no_factor(candidate, falling)
      :prime_powers => is_highest_power(candidate, limit)
    }

    if is_taken {
      falling.push(candidate)
      prove falling.reversed() == [candidate] + moduli
      if falling.size > spares {
        capacity = capacity.mul_int(candidate)
        if capacity.compare(span) > 0 {
          proof choice.stopping_early(candidate, limit, spares, span.value(), candidates)
          return falling.reversed()
        }
      }
    }

    candidate -= 1
  }

  none
}

fn shares_no_factor(candidate: Modulus, falling: [Modulus]) -> Bool {
  claim result == every modulus in falling { are_coprime(candidate, modulus) }

  // The largest were taken first, so they have the small primes, which rule out most candidates.
  falling.all(modulus => candidate.gcd(modulus) == 1)
}

// Whether `n` is the highest power of some prime that's at most `limit`. Those are the prime powers
// that share no factor with a larger one. Trial division is quick enough, since this only runs
// when nearly all the moduli are needed.
fn is_highest_power(n: Modulus, limit: Modulus) -> Bool {
  claim result == (has_one_prime(n) and n * least_prime(n) > limit)

  proof primes.first_factor_is_found(n, 2)
  for factor in 2..=n.isqrt() {
    if n % factor != 0 { continue }
    prove factor == least_prime(n)
    var rest: Int = n
    while rest > 1 and rest % factor == 0 { rest /= factor }

    return rest == 1 and n > limit / factor
  }

  proof primes.prime_beyond_root(n, n.isqrt())
  n > limit / n
}
