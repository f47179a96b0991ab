import remainders { Encoded, Faults, Range, Scheme, read_shares, repair_shares, write_shares }

fn main() {
  scheme = Scheme(Range(-1_000_000, 1_000_000), 8, Faults { missing: 1, wrong: 1 })
  numbers = [1000, 0, -7].map(value => Encoded(scheme, value, Range(-10, 5000)))
  written = write_shares(scheme, numbers)

  // One disk is lost, and another is wiped.
  var slots = copy written
  slots[1] = none
  slots[4] = List.filled(65, u8(0))
  first = read_shares(scheme, slots)[0].decode()
  Console.print("first: {first.value}, missing: {first.missing}, wrong: {first.wrong}")

  repaired = repair_shares(scheme, slots)
  if repaired.is_unchecked or not repaired.foreign.is_empty() {
    Console.print("look at the disks before you overwrite any")
    return
  }

  // Keep to this order, and replace each share whole.
  for index in repaired.to_rewrite { slots[index] = repaired.shares[index] }
  Console.print("rewrote: {repaired.to_rewrite}, as written: {slots == written}")
}
