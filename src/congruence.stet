// The Chinese remainder theorem, which joins remainders by coprime moduli into one.
import big { Integer }
import ./modular
import ./moduli { Modulus }
import ./theory/coprime { are_coprime }
import ./theory/divisibility { divides }

// Says that a number leaves this remainder by this modulus.
pub type Congruence { pub readonly remainder: Integer, pub readonly modulus: Integer }
  claim @modulus.value() >= 1

// Returns the congruence that every number meets.
pub fn Congruence.new() -> Congruence {
  Congruence { remainder: Integer.from_int(0), modulus: Integer.from_int(1) }
}

// Returns the congruence of the numbers that meet this one, and also leave `remainder` by
// `modulus`.
pub fn Congruence.join(self, remainder: Int, modulus: Modulus) -> Congruence {
  spec old_modulus = @modulus.value()

  claim result.modulus.value() == old_modulus * modulus
  claim if are_coprime(old_modulus, modulus) { result.implies(remainder, modulus) }
  claim every other: Modulus {
    every other_remainder: Int {
      if @implies(other_remainder, other) { result.implies(other_remainder, other) }
    }
  }

  // A step of the old modulus keeps the old remainder, so take as many as will close the gap.
  gap = modular.apply(:sub, remainder, modular.reduce(@remainder, modulus), modulus)
  inverse = modular.inverse(@modulus, modulus)
  steps = modular.apply(:mul, gap, inverse, modulus)
  joined = Congruence {
    remainder: @remainder.add(@modulus.mul_int(steps)),
    modulus: @modulus.mul_int(modulus),
  }

  proof steps_close_gap(@remainder.value(), remainder, old_modulus, inverse, modulus)
  proof divisibility.multiple(modulus, old_modulus, joined.modulus.value())
  proof steps_keep_remainders(self, joined, steps, modulus)
  joined
}

// Whether every number that meets this congruence leaves `remainder` by `modulus`.
pub spec fn Congruence.implies(self, remainder: Int, modulus: Int) -> Bool {
  divides(modulus, @modulus.value()) and divides(modulus, @remainder.value() - remainder)
}

proof fn steps_close_gap(from: Int, to: Int, step: Int, inverse: Int, modulus: Int) {
  require modulus > 0

  spec start = from.floor_mod(modulus)
  spec gap = (to - start).floor_mod(modulus)
  spec steps = (gap * inverse).floor_mod(modulus)
  claim if divides(modulus, 1 - inverse * step) { divides(modulus, from + step * steps - to) }
}

proof fn steps_keep_remainders(before: Congruence, after: Congruence, steps: Int, modulus: Int) {
  require after.remainder.value() == before.remainder.value() + before.modulus.value() * steps
  require after.modulus.value() == before.modulus.value() * modulus
  claim every other: Modulus {
    every remainder: Int {
      if before.implies(remainder, other) { after.implies(remainder, other) }
    }
  }
}
