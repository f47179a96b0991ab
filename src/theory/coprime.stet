// Facts about numbers with no common factor. Nothing here is compiled.
import ./divisibility { combination, divides }

// Whether two positive numbers have no common factor.
pub spec fn are_coprime(a: Int, b: Int) -> Bool {
  opaque

  a > 0 and b > 0 and every factor in 2..=min(a, b) { a % factor != 0 or b % factor != 0 }
}

// Two numbers' greatest common divisor, and how many of each add up to it.
pub spec data Bezout { divisor: Int, a_times: Int, b_times: Int }

pub spec fn bezout(a: Int, b: Int) -> Bezout {
  decreases max(b, 0)

  if b <= 0 { return Bezout { divisor: a, a_times: 1, b_times: 0 } }
  rest = bezout(b, a % b)
  Bezout { ..rest, a_times: rest.b_times, b_times: rest.a_times - a / b * rest.b_times }
}

pub proof fn bezout_identity(a: Int, b: Int) {
  require a > 0, b >= 0
  claim divides(bezout(a, b).divisor, a) and divides(bezout(a, b).divisor, b)
  claim bezout(a, b).divisor == a * bezout(a, b).a_times + b * bezout(a, b).b_times
  decreases b

  if b > 0 { bezout_identity(b, a % b) }
}

pub proof fn multiples_add_up_to_one(a: Int, b: Int) {
  require are_coprime(a, b)
  claim bezout(a, b).divisor == 1 and a * bezout(a, b).a_times + b * bezout(a, b).b_times == 1

  bezout_identity(a, b)
}

pub proof fn coprime_by_multiples(a: Int, a_times: Int, b: Int, b_times: Int) {
  require a > 0, b > 0, a * a_times + b * b_times == 1
  claim are_coprime(a, b)

  prove every factor in 2..=min(a, b) { a % factor != 0 or b % factor != 0 } by {
    if a % factor == 0 and b % factor == 0 { combination(factor, a, a_times, b, b_times, 1) }
  }
}

pub proof fn product_is_coprime(a: Int, b: Int, other: Int) {
  require are_coprime(a, other), are_coprime(b, other)
  claim are_coprime(a * b, other)

  multiples_add_up_to_one(a, other)
  first = bezout(a, other)
  second = bezout(b, other)
  other_times = first.b_times + a * first.a_times * second.b_times
  coprime_by_multiples(a * b, first.a_times * second.a_times, other, other_times)
}

pub proof fn product_divides(a: Int, b: Int, n: Int) {
  require are_coprime(a, b), divides(a, n), divides(b, n)
  claim divides(a * b, n)

  multiples_add_up_to_one(a, b)
}

pub proof fn common_factor(factor: Int, a: Int, b: Int) {
  claim if factor >= 2 and divides(factor, a) and divides(factor, b) { not are_coprime(a, b) }
}

// Euclid's lemma.
pub proof fn divides_other_factor(n: Int, a: Int, b: Int) {
  require are_coprime(b, n), divides(n, a * b)
  claim divides(n, a)

  multiples_add_up_to_one(b, n)
}
