// Single remainders, which can travel and be worked on apart from the others.
import big { Integer }
import ./modular
import ./moduli { Modulus }
import ./range { Operation, Range, exact }
import ./refusal { Refusal }
import ./scheme { Scheme }

// One remainder of a number. It has the whole number's bounds, so whoever holds it can refuse an
// overflow without seeing the other parts.
pub type Part {
  pub readonly scheme: Scheme,
  pub readonly index: Int,
  pub readonly remainder: Int,
  pub readonly bounds: Range,
} where 0 <= index < scheme.moduli.size
  // No part is of a number that could be outside the protected range.
  claim @scheme.range.covers(@bounds)

// Takes back a part that was sent or stored. As in `Encoded.from_remainders`, any remainder is
// accepted, and `bounds` is believed.
pub fn Part.new(scheme: Scheme, index: Int, remainder: Int, bounds: Range) -> Part fails Refusal {
  claim succeeds == (scheme.range.covers(bounds) and 0 <= index < scheme.moduli.size)
  claim if succeeds { result.scheme == scheme and result.index == index }
  claim if succeeds { result.remainder == remainder and result.bounds == bounds }
  claim terminates
  claim never panics

  scheme.check_protects(bounds)
  if index < 0 or index >= scheme.moduli.size { fail :no_such_part(index) }
  Part { scheme, index, remainder, bounds }
}

pub fn Part.modulus(self) -> Modulus { @scheme.moduli[@index] }

// Whether this is the part that encoding `x` would give.
pub spec fn Part.is_right(self, x: Int) -> Bool {
  @remainder == x.floor_mod(@scheme.moduli[@index])
}

// Returns this part of the two numbers' sum, or refuses if that could leave the protected range.
pub fn Part.add(self, other: Part) -> Part fails Refusal {
  claim succeeds == is_allowed(:add, self, other)
  claim if succeeds { is_result(result, :add, self, other) }
  claim terminates
  claim never panics except ["deep recursion"]

  combine(:add, self, other)
}

// Returns this part of this number minus the other, or refuses as `add` does.
pub fn Part.sub(self, other: Part) -> Part fails Refusal {
  claim succeeds == is_allowed(:sub, self, other)
  claim if succeeds { is_result(result, :sub, self, other) }
  claim terminates
  claim never panics except ["deep recursion"]

  combine(:sub, self, other)
}

// Returns this part of the two numbers' product, or refuses as `add` does.
pub fn Part.mul(self, other: Part) -> Part fails Refusal {
  claim succeeds == is_allowed(:mul, self, other)
  claim if succeeds { is_result(result, :mul, self, other) }
  claim terminates
  claim never panics except ["deep recursion"]

  combine(:mul, self, other)
}

fn combine(operation: Operation, a: Part, b: Part) -> Part fails Refusal {
  claim succeeds == is_allowed(operation, a, b)
  claim if succeeds { is_result(result, operation, a, b) }

  if a.scheme != b.scheme { fail :different_schemes }
  if a.index != b.index { fail :different_parts }
  bounds = a.scheme.bounds_after(operation, a.bounds, b.bounds)
  remainder = modular.apply(operation, a.remainder, b.remainder, a.modulus())
  proof modular.operations_keep_remainders(operation, a.modulus())
  Part { ..a, remainder, bounds }
}

// Whether the parts are in the same place, and no values within their bounds would leave the range.
spec fn is_allowed(operation: Operation, a: Part, b: Part) -> Bool {
  a.scheme == b.scheme
    and a.index == b.index
    and a.scheme.range.holds_results(operation, a.bounds, b.bounds)
}

// Whether `answer` is a part of the operation's result, whichever numbers `a` and `b` are parts of.
// Even if they're wrong, it comes from just their remainders, and is below its modulus.
spec fn is_result(answer: Part, operation: Operation, a: Part, b: Part) -> Bool {
  answer.scheme == a.scheme
    and answer.index == a.index
    and answer.bounds.is_reach(operation, a.bounds, b.bounds)
    and 0 <= answer.remainder < answer.scheme.moduli[answer.index]
    and answer.is_right(exact(operation, a.remainder, b.remainder))
    and every x: Integer {
      every y: Integer {
        if a.is_right(x.value()) and b.is_right(y.value()) {
          answer.is_right(exact(operation, x.value(), y.value()))
        }
      }
    }
}
