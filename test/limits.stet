// Runs calls on large schemes under limits that are far above what they should need.
import random
import remainders { Encoded, Faults, PartBits, Range, Scheme }
import tasks

// This should take well under a millisecond.
fn refuses_garbage_quickly() -> Bool {
  scheme = Scheme(Range(0, Int.max_value()), 62, Faults { missing: 1500, wrong: 1 })
  var rng = random.new(1)
  garbage = scheme.moduli.map(modulus => some(rng.below(modulus)))
  number = Encoded.from_remainders(scheme, garbage, scheme.range)
  tasks.isolated(limits: tasks.Limits { cpu: :total(1s) }, () => {
    _ = number.decode() catch damage { return damage is :too_many_wrong }
    false
  })
}

// This should take a second at most.
fn is_refused_quickly(range: Range, part_bits: PartBits, faults: Faults) -> Bool {
  tasks.isolated(limits: tasks.Limits { cpu: :total(5s) }, () => {
    _ = Scheme(range, part_bits, faults) catch refusal { return refusal is :parts_too_narrow }
    false
  })
}

fn refuses_too_many_missing_quickly() -> Bool {
  [(18, 30_000), (18, 22_999), (20, 100_000)].all(((part_bits, missing)) => {
    is_refused_quickly(Range(0, 1000), part_bits, Faults { missing })
  })
}

// Stored parts depend on these, which are nearly all that 16 bits have.
fn picks_the_same_moduli() -> Bool {
  moduli = Scheme(Range(0, 1000), 16, Faults { missing: 6000 }).moduli
  moduli.size == 6001 and moduli[..3] == [4297, 4327, 4337] and moduli.sum() == 204_226_046
}

fn main() -> u8 {
  if not refuses_garbage_quickly() {
    Log.line("garbage wasn't refused as too many wrong parts")
    return 1
  }

  if not refuses_too_many_missing_quickly() {
    Log.line("a scheme with too many missing parts wasn't refused as too narrow")
    return 1
  }

  if not picks_the_same_moduli() {
    Log.line("the moduli for 6,000 missing parts of 16 bits have changed")
    return 1
  }

  0
}
