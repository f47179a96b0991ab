// Weighs the parts that agree with a number against those that don't. Nothing here is compiled.
import ../moduli { Modulus, is_basis, product }
import ./coprime { are_coprime }
import ./divisibility { divides }

// What one part says of a number.
pub type Vote = right | wrong | missing

// How many of the first `end` votes are of this kind.
pub spec fn tally(votes: [Vote], kind: Vote, end: Int) -> Int {
  claim result >= 0

  if end <= 0 {
    0
  } else {
    tally(votes, kind, end - 1) + Int(votes.get(end - 1) == kind)
  }
}

// By how many the right votes outnumber the wrong ones, among the first `end`.
pub spec fn lead(votes: [Vote], end: Int) -> Int {
  tally(votes, :right, end) - tally(votes, :wrong, end)
}

// The product of the moduli of the votes of this kind, among the first `end`.
pub spec fn weight(moduli: [Modulus], votes: [Vote], kind: Vote, end: Int) -> Int {
  claim result >= 1

  if end <= 0 or end > moduli.size { return 1 }
  earlier = weight(moduli, votes, kind, end - 1)
  if votes.get(end - 1) == kind { earlier * moduli[end - 1] } else { earlier }
}

// The first point, from `start` on, where the right votes lead by `needed`.
pub spec fn decisive_point(votes: [Vote], needed: Int, start: Int) -> Int {
  decreases max(votes.size - start, 0)

  if start >= votes.size or lead(votes, start) >= needed { return start }
  decisive_point(votes, needed, start + 1)
}

// Whether the first `end` votes finish with a right one that makes the lead `needed`, and the right
// ones weigh at least `capacity` times as much as the wrong ones.
pub spec fn is_decisive(
  moduli: [Modulus],
  votes: [Vote],
  needed: Int,
  capacity: Int,
  end: Int,
) -> Bool {
  0 < end <= votes.size
    and votes[end - 1] is :right
    and lead(votes, end) == needed
    and weight(moduli, votes, :right, end) >= capacity * weight(moduli, votes, :wrong, end)
}

// When the lead first reaches `needed`, each wrong vote has been answered by a later right one,
// whose modulus is larger. The other right ones weigh at least what the smallest moduli do.
pub proof fn right_votes_win(moduli: [Modulus], votes: [Vote], needed: Int) {
  require is_basis(moduli), votes.size == moduli.size, 0 < needed <= lead(votes, votes.size)
  claim needed <= moduli.size
    and is_decisive(
      moduli,
      votes,
      needed,
      product(moduli[..needed]),
      decisive_point(votes, needed, 0),
    )

  win_from(moduli, votes, needed, product(moduli[..needed]), 0)
}

// The induction for that. At each point, the right votes would weigh enough if all the next ones
// were right.
proof fn win_from(moduli: [Modulus], votes: [Vote], needed: Int, capacity: Int, at: Int) {
  spec end = at + needed - lead(votes, at)
  spec right = weight(moduli, votes, :right, at)
  spec wrong = weight(moduli, votes, :wrong, at)

  require is_basis(moduli), votes.size == moduli.size, needed <= lead(votes, votes.size)
  require 0 <= at < end <= moduli.size, right * product(moduli[at..end]) >= capacity * wrong

  claim is_decisive(moduli, votes, needed, capacity, decisive_point(votes, needed, at))

  decreases votes.size - at

  lead_grows_slowly(votes, at + 1, votes.size)
  match votes[at] {
    :right => if at + 1 < end { win_from(moduli, votes, needed, capacity, at + 1) }
    :missing => {
      later_moduli_weigh_more(moduli, at, end)
      win_from(moduli, votes, needed, capacity, at + 1)
    }
    :wrong => {
      later_moduli_weigh_more(moduli, at, end)
      later_moduli_weigh_more(moduli, at + 1, end + 1)
      rest = product(moduli[at + 2..end + 2])
      mul_monotonic(capacity * wrong, right * rest, moduli[at])
      mul_monotonic(moduli[at], moduli[at + 1], right * rest)
      win_from(moduli, votes, needed, capacity, at + 1)
    }
  }
}

pub proof fn lead_is_short_before(votes: [Vote], needed: Int, start: Int, end: Int) {
  require start <= end
  claim if end < decisive_point(votes, needed, start) { lead(votes, end) < needed }
  decreases end - start

  if start < end { lead_is_short_before(votes, needed, start + 1, end) }
}

pub proof fn tally_grows(votes: [Vote], kind: Vote, start: Int, end: Int) {
  require 0 <= start <= end
  claim tally(votes, kind, start) <= tally(votes, kind, end)

  if start < end { tally_grows(votes, kind, start, end - 1) }
}

proof fn lead_grows_slowly(votes: [Vote], start: Int, end: Int) {
  require 0 <= start <= end
  claim lead(votes, end) <= lead(votes, start) + end - start

  if start < end { lead_grows_slowly(votes, start, end - 1) }
}

proof fn later_moduli_weigh_more(moduli: [Modulus], start: Int, end: Int) {
  require is_basis(moduli), 0 <= start <= end < moduli.size
  claim product(moduli[start..end]) <= product(moduli[start + 1..end + 1])
  decreases end - start

  if start < end { later_moduli_weigh_more(moduli, start + 1, end) }
}

// A multiple of each right vote's modulus is a multiple of their product.
pub proof fn weight_divides(moduli: [Modulus], votes: [Vote], end: Int, n: Int) {
  require is_basis(moduli), 0 <= end <= moduli.size, votes.size == moduli.size
  require every index in 0..end {
    if votes[index] is :right { divides(moduli[index], n) }
  }

  claim divides(weight(moduli, votes, :right, end), n)

  if end > 0 {
    weight_divides(moduli, votes, end - 1, n)
    if votes[end - 1] is :right {
      weight_is_coprime(moduli, votes, end - 1, end - 1)
      coprime.product_divides(weight(moduli, votes, :right, end - 1), moduli[end - 1], n)
    }
  }
}

proof fn weight_is_coprime(moduli: [Modulus], votes: [Vote], end: Int, later: Int) {
  require is_basis(moduli), 0 <= end <= later < moduli.size
  claim are_coprime(weight(moduli, votes, :right, end), moduli[later])

  if end > 0 {
    weight_is_coprime(moduli, votes, end - 1, later)
    coprime.product_is_coprime(
      weight(moduli, votes, :right, end - 1),
      moduli[end - 1],
      moduli[later],
    )
  }
}
