// Encodes an integer as its remainders by several moduli, with spares that recover missing or wrong
// parts, even after arithmetic on the encoded form.

pub module

must only panic explicitly

import ./src/encoded
import ./src/layout { Layout }
import ./src/moduli
import ./src/parts
import ./src/range
import ./src/reading
import ./src/refusal
import ./src/repairing
import ./src/scheme
import ./src/writing

// The moduli for a range, a part width and the faults to tolerate. Start here.
pub type Scheme = scheme.Scheme

// The integers from `low` to `high`, including both.
pub type Range = range.Range

// How many parts may be missing, and how many others may be wrong.
pub type Faults = scheme.Faults

// How many bits each remainder has to fit in.
pub type PartBits = scheme.PartBits

pub type Modulus = moduli.Modulus

// A number as its remainders.
pub type Encoded = encoded.Encoded

// One remainder of a number, which can be worked on by itself.
pub type Part = parts.Part

// A number that came back, and which of its parts were missing or wrong.
pub type Decoded = encoded.Decoded

// Why a request was turned down.
pub type Refusal = refusal.Refusal

// Why a number couldn't be decoded, or a list couldn't be read.
pub type Damage = encoded.Damage

// What a disk holds for one position of a list: its share, any other bytes, or nothing.
pub type Slot = writing.Slot

// A list's fresh shares, the positions that have to be rewritten, and what to know before you do.
pub type Repaired = repairing.Repaired

// Which number stopped a repair, and why.
pub type Undecodable = repairing.Undecodable

// Writes a list as one share for each position, with the smallest bounds that cover every number's.
// A position that's missing from all the numbers leaves its slot empty, and one that's missing from
// only some is refused. FORMAT.md describes the bytes.
pub fn write_shares(scheme: Scheme, numbers: [Encoded]) -> List<Slot> fails Refusal {
  claim terminates
  claim never panics

  writing.write_shares(Layout(scheme), numbers)
}

// Reads a list from one slot for each position. An empty slot is a missing part in every number. A
// share whose heading or size is wrong is spoiled: its position holds 0 in every number, and
// decoding names it as wrong. It fails if more slots are empty or spoiled than the scheme
// tolerates.
pub fn read_shares(scheme: Scheme, slots: [Slot]) -> List<Encoded> fails Refusal | Damage {
  claim terminates
  claim never panics

  reading.read_shares(Layout(scheme), slots)
}

// Decodes every number, and gives a fresh share for each position, with the list's bounds. A slot
// is lost if it's empty, or if `read_share` would refuse it. Lost slots use the allowance for
// missing parts, and then the one for wrong parts, so this can succeed where `read_shares` fails.
// It fails if too many slots are lost or outvoted, or else at the first number that can't be
// decoded.
//
// Look at `is_unchecked` and `foreign` before you overwrite a share, and keep to the order of
// `to_rewrite`.
pub fn repair_shares(scheme: Scheme, slots: [Slot]) -> Repaired
    fails Refusal | Damage | Undecodable {
  claim terminates
  claim never panics except ["deep recursion"]

  repairing.repair_shares(Layout(scheme), slots)
}

// Writes a worker's parts as the share for position `index`, just as `write_shares` would.
pub fn write_share(scheme: Scheme, index: Int, parts: [Part]) -> List<u8> fails Refusal {
  claim terminates
  claim never panics

  writing.write_share(Layout(scheme), index, parts)
}

// Reads the share for position `index` alone, and refuses one that's spoiled on its own. It takes
// the other shares to find a wrong remainder, or to tell that this one is of another list.
pub fn read_share(scheme: Scheme, index: Int, share: [u8]) -> List<Part> fails Refusal {
  claim terminates
  claim never panics

  reading.read_share(Layout(scheme), index, share)
}
