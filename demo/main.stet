// Six workers total an invoice, and each sees just one byte of every number. One of them never
// answers, and another flips a bit.
import remainders { Encoded, Faults, Part, Range, Scheme }

const invoice = [(1250, 3), (499, 12), (-2000, 1), (3075, 8)]  // A price in cents, and a quantity.
const silent_worker = 1
const faulty_worker = 4

// Returns each worker's part of the total.
fn work_separately(scheme: Scheme) -> List<Part> {
  var totals = Encoded(scheme, 0, Range(0, 0)).parts()
  for (price, quantity) in invoice {
    prices = Encoded(scheme, price, Range(-5000, 5000)).parts()
    quantities = Encoded(scheme, quantity, Range(0, 20)).parts()
    for worker in 0..totals.size {
      totals[worker] = totals[worker].add(prices[worker].mul(quantities[worker]))
    }
  }

  totals
}

fn main() {
  scheme = Scheme(Range(-1_000_000, 1_000_000), 8, Faults { missing: 1, wrong: 1 })
  Console.print("moduli: {scheme.moduli}")

  var answers = work_separately(scheme)
  Console.print("worked out: {answers.map(part => part.remainder)}")

  good = answers[faulty_worker]
  answers[faulty_worker] = Part(scheme, good.index, good.remainder ^ 16, good.bounds)
  answers.retain(part => part.index != silent_worker)
  Console.print("received: {answers.map(part => part.remainder)}")

  total = Encoded.from_parts(scheme, answers)
  decoded = total.decode()
  Console.print("total: {decoded.value}, missing: {decoded.missing}, wrong: {decoded.wrong}")

  _ = total.mul(Encoded(scheme, 3, Range(3, 3))) catch refusal {
    Console.print("tripling it is refused: {refusal}")
  }
}
