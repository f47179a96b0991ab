// Arithmetic by one modulus.
import big { Integer }
import ./moduli { Modulus }

// Returns the remainder that's 0 or more, even for a negative value.
pub fn reduce(value: Integer, modulus: Modulus) -> Int {
  claim result == value.value().floor_mod(modulus)

  division = value.div_rem_floor(Integer.from_int(modulus)) else never
  division.remainder.to_int() else never
}
