import ./encoded { Encoded }
import ./scheme { Faults }

fn small_scheme() -> Scheme { Scheme(Range(-20_000, 20_000), 8, Faults { wrong: 1 }) }

test "working on the parts separately gives what working on the whole does" (x: i8, y: i8) {
  scheme = small_scheme()
  (a, b) = (Encoded(scheme, x, Range(-128, 127)), Encoded(scheme, y, Range(-128, 127)))
  others = b.parts()
  expect a.parts().map(part => part.add(others[part.index])) == a.add(b).parts()
  expect a.parts().map(part => part.sub(others[part.index])) == a.sub(b).parts()
  expect a.parts().map(part => part.mul(others[part.index])) == a.mul(b).parts()
}

test "a result fits the width, whatever its operands held" (x: Int, y: Int) {
  index = each(0..4)
  a = Part(small_scheme(), index, x, Range(0, 9))
  b = Part(small_scheme(), index, y, Range(0, 9))
  expect [a.add(b), a.sub(b), a.mul(b)].all(part => 0 <= part.remainder <= 255)
}

test "a lone part refuses an overflow, and a part of another place or scheme" {
  part = Part(small_scheme(), 0, 1, Range(0, 200))
  expect part.mul(part) fails :could_overflow(_)
  expect part.add(Part(small_scheme(), 1, 1, part.bounds)) fails :different_parts
  expect part.add(
    Part(Scheme(part.bounds, 8, Faults {}), 0, 1, part.bounds)
  ) fails :different_schemes
}

expect Part(small_scheme(), -1, 0, Range(0, 1)) fails :no_such_part(-1)
expect Part(small_scheme(), 4, 0, Range(0, 1)) fails :no_such_part(4)
expect Part(small_scheme(), 0, 0, Range(0, 20_001)) fails :could_overflow(_)
