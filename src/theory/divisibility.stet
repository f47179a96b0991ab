// The facts about factors and multiples that the proofs rest on. Nothing here is compiled.

// Whether `n` is a multiple of a positive `factor`.
pub spec fn divides(factor: Int, n: Int) -> Bool {
  opaque
  factor > 0 and n % factor == 0
}

pub proof fn multiple(factor: Int, times: Int, n: Int) {
  require factor > 0, n == times * factor
  claim divides(factor, n)
}

// A factor of two numbers is a factor of any sum of their multiples.
pub proof fn combination(factor: Int, a: Int, a_times: Int, b: Int, b_times: Int, sum: Int) {
  require divides(factor, a), divides(factor, b), sum == a * a_times + b * b_times
  claim divides(factor, sum)
}

pub proof fn remainder_is_congruent(n: Int, modulus: Int) {
  require modulus > 0
  claim divides(modulus, n - n.floor_mod(modulus))
}

pub proof fn small_multiple_is_zero(factor: Int, n: Int) {
  claim if divides(factor, n) and -factor < n < factor { n == 0 }
}

pub proof fn same_remainder(a: Int, b: Int, modulus: Int) {
  require modulus > 0
  claim (a.floor_mod(modulus) == b.floor_mod(modulus)) == divides(modulus, a - b)
}

pub proof fn factor_of_factor(a: Int, b: Int, n: Int) {
  require divides(a, b), divides(b, n)
  claim divides(a, n)
}
