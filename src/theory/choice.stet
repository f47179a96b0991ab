// Which moduli are picked. Stored parts depend on these definitions, so they must never change.
// Nothing here is compiled.
import ../moduli { Candidates, Modulus, is_enough, product }
import ./coprime { are_coprime }
import ./primes { has_one_prime }

// The moduli of at most `limit` for numbers that differ by up to `span`, or none if they run out.
pub spec fn chosen(limit: Modulus, spares: Int, span: Int) -> [Modulus]? {
  scanned(limit, spares, span, :any_number) else scanned(limit, spares, span, :prime_powers)
}

// The same for one kind of candidate. Of all that could be taken, it's the largest few that will
// do.
pub spec fn scanned(limit: Modulus, spares: Int, span: Int, candidates: Candidates) -> [Modulus]? {
  all = taken(2, limit, candidates)
  if is_enough(all, spares, span) { trimmed(all, spares, span) } else { none }
}

// Each candidate from `low` to `limit` that shares no factor with the larger ones that were taken.
pub spec fn taken(low: Int, limit: Modulus, candidates: Candidates) -> [Modulus] {
  claim result.size <= max(limit + 1 - low, 0)
  decreases max(limit + 1 - low, 0)

  if low < 2 or low > limit { return [] }
  larger = taken(low + 1, limit, candidates)
  is_candidate = candidates is :any_number or has_one_prime(low)
  if is_candidate and every modulus in larger { are_coprime(low, modulus) } {
    [low] + larger
  } else {
    larger
  }
}

// Drops the smallest modulus for as long as the rest are enough.
pub spec fn trimmed(moduli: [Modulus], spares: Int, span: Int) -> [Modulus] {
  if moduli.size == 0 or not is_enough(moduli[1..], spares, span) { return moduli }
  trimmed(moduli[1..], spares, span)
}

// A scan can stop as soon as it has enough, since all that it took after that would be dropped.
pub proof fn stopping_early(
  low: Int,
  limit: Modulus,
  spares: Int,
  span: Int,
  candidates: Candidates,
) {
  spec so_far = taken(low, limit, candidates)

  require 2 <= low <= limit, is_enough(so_far, spares, span)

  claim scanned(limit, spares, span, candidates) == trimmed(so_far, spares, span)

  decreases low

  if low > 2 { stopping_early(low - 1, limit, spares, span, candidates) }
}
