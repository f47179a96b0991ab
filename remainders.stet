// Encodes an integer as its remainders by several moduli, with spares that recover missing or wrong
// parts, even after arithmetic on the encoded form.

pub module

must only panic explicitly

import ./src/encoded
import ./src/moduli
import ./src/parts
import ./src/range
import ./src/refusal
import ./src/scheme

// The moduli for a range, a part width and the faults to tolerate. Start here.
pub type Scheme = scheme.Scheme

// The integers from `low` to `high`, including both.
pub type Range = range.Range

// How many parts may be missing, and how many others may be wrong.
pub type Faults = scheme.Faults

// How many bits each remainder has to fit in.
pub type PartBits = scheme.PartBits

pub type Modulus = moduli.Modulus

// A number as its remainders.
pub type Encoded = encoded.Encoded

// One remainder of a number, which can be worked on by itself.
pub type Part = parts.Part

// A number that came back, and which of its parts were missing or wrong.
pub type Decoded = encoded.Decoded

// Why a request was turned down.
pub type Refusal = refusal.Refusal

// Why a number couldn't be decoded.
pub type Damage = encoded.Damage
