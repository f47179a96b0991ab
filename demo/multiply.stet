import remainders { Encoded, Faults, Range, Scheme }

fn main() {
  // Results of up to a million either way, in 8-bit parts. One may be missing, and another wrong.
  scheme = Scheme(Range(-1_000_000, 1_000_000), 8, Faults { missing: 1, wrong: 1 })
  Console.print("moduli: {scheme.moduli}")

  // Each number comes with bounds, which say how large one of its kind could be.
  price = Encoded(scheme, 1250, Range(0, 5000))
  total = price.mul(Encoded(scheme, 3, Range(0, 100)))
  Console.print("bounds: {total.bounds}")

  // One part never arrives, and another is garbled.
  var received = copy total.remainders
  received[1] = none
  received[4] = 7
  decoded = Encoded.from_remainders(scheme, received, total.bounds).decode()
  Console.print("total: {decoded.value}, missing: {decoded.missing}, wrong: {decoded.wrong}")

  _ = price.mul(price) catch refusal { Console.print("refused: {refusal}") }
}
