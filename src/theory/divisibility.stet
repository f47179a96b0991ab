// The facts about factors and multiples that the proofs rest on. Nothing here is compiled.

// Whether `n` is a multiple of a positive `factor`.
pub spec fn divides(factor: Int, n: Int) -> Bool {
  opaque
  factor > 0 and n % factor == 0
}

pub proof fn multiple(factor: Int, times: Int, n: Int) {
  require factor > 0, n == times * factor
  claim divides(factor, n)
}

pub proof fn exact_quotient(factor: Int, n: Int) {
  require divides(factor, n)
  claim factor > 0 and n == n / factor * factor
}

// A factor of two numbers is a factor of any sum of their multiples.
pub proof fn combination(factor: Int, a: Int, a_times: Int, b: Int, b_times: Int, sum: Int) {
  require divides(factor, a), divides(factor, b), sum == a * a_times + b * b_times
  claim divides(factor, sum)

  exact_quotient(factor, a)
  exact_quotient(factor, b)
  multiply_both_sides(a, a / factor * factor, a_times)
  multiply_both_sides(b, b / factor * factor, b_times)
  multiple(factor, a / factor * a_times + b / factor * b_times, sum)
}

pub proof fn remainder_is_congruent(n: Int, modulus: Int) {
  require modulus > 0
  claim divides(modulus, n - n.floor_mod(modulus))

  multiple(modulus, n.floor_div(modulus), n - n.floor_mod(modulus))
}

pub proof fn small_multiple_is_zero(factor: Int, n: Int) {
  claim if divides(factor, n) and -factor < n < factor { n == 0 }
}

pub proof fn same_remainder(a: Int, b: Int, modulus: Int) {
  require modulus > 0
  claim (a.floor_mod(modulus) == b.floor_mod(modulus)) == divides(modulus, a - b)

  gap = a.floor_mod(modulus) - b.floor_mod(modulus)
  remainder_is_congruent(a, modulus)
  remainder_is_congruent(b, modulus)
  combination(modulus, a - a.floor_mod(modulus), 1, b - b.floor_mod(modulus), -1, a - b - gap)
  if divides(modulus, a - b) {
    combination(modulus, a - b, 1, a - b - gap, -1, gap)
    small_multiple_is_zero(modulus, gap)
  }
}
