// Decodes garbage under a scheme with many spares, and a limit on time far above what it needs.
import random
import remainders { Encoded, Faults, Range, Scheme }
import tasks

// This should take well under a millisecond.
fn refuses_garbage_quickly() -> Bool {
  scheme = Scheme(Range(0, Int.max_value()), 62, Faults { missing: 1500, wrong: 1 })
  var rng = random.new(1)
  garbage = scheme.moduli.map(modulus => some(rng.below(modulus)))
  number = Encoded.from_remainders(scheme, garbage, scheme.range)
  tasks.isolated(limits: tasks.Limits { cpu: :total(1s) }, () => {
    _ = number.decode() catch damage { return damage is :too_many_wrong }
    false
  })
}

fn main() -> u8 {
  if not refuses_garbage_quickly() {
    Log.line("garbage wasn't refused as too many wrong parts")
    return 1
  }

  0
}
