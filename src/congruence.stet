// The Chinese remainder theorem, which joins remainders by coprime moduli into one.
import big { Integer }
import ./modular
import ./moduli { Modulus }

// Says that a number leaves this remainder by this modulus.
pub data Congruence { remainder: Integer, modulus: Integer }

// Returns the congruence that every number meets.
pub fn Congruence.new() -> Congruence {
  Congruence { remainder: Integer.from_int(0), modulus: Integer.from_int(1) }
}

// Returns the congruence of the numbers that meet this one, and also leave `remainder` by
// `modulus`.
pub fn Congruence.join(self, remainder: Int, modulus: Modulus) -> Congruence {
  // A step of the old modulus keeps the old remainder, so take as many as will close the gap.
  gap = modular.apply(:sub, remainder, modular.reduce(@remainder, modulus), modulus)
  step = modular.reduce(@modulus, modulus)
  steps = modular.apply(:mul, gap, modular.inverse(step, modulus), modulus)
  Congruence {
    remainder: @remainder.add(@modulus.mul_int(steps)),
    modulus: @modulus.mul_int(modulus),
  }
}
