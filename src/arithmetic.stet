// Adds, subtracts and multiplies encoded numbers part by part.
//
// A part that's missing or wrong in either number spoils only that part of the result. It's the
// result's faults that have to be within the scheme's promise.
part of encoded

// Returns the sum, or refuses if the two numbers' bounds would let it leave the protected range.
pub fn Encoded.add(self, other: Encoded) -> Encoded fails Refusal {
  claim succeeds == is_allowed(:add, self, other)
  claim if succeeds { is_result(result, :add, self, other) }
  claim terminates
  claim never panics except ["deep recursion"]

  combine(:add, self, other)
}

// Returns this number minus `other`, or refuses as `add` does.
pub fn Encoded.sub(self, other: Encoded) -> Encoded fails Refusal {
  claim succeeds == is_allowed(:sub, self, other)
  claim if succeeds { is_result(result, :sub, self, other) }
  claim terminates
  claim never panics except ["deep recursion"]

  combine(:sub, self, other)
}

// Returns the product, or refuses as `add` does.
pub fn Encoded.mul(self, other: Encoded) -> Encoded fails Refusal {
  claim succeeds == is_allowed(:mul, self, other)
  claim if succeeds { is_result(result, :mul, self, other) }
  claim terminates
  claim never panics except ["deep recursion"]

  combine(:mul, self, other)
}

fn combine(operation: Operation, a: Encoded, b: Encoded) -> Encoded fails Refusal {
  claim succeeds == is_allowed(operation, a, b)
  claim if succeeds { is_result(result, operation, a, b) }

  if a.scheme != b.scheme { fail :different_schemes }
  bounds = a.scheme.bounds_after(operation, a.bounds, b.bounds)
  remainders = List.filled_by(a.remainders.size, index => {
    some(
      modular.apply(
        operation,
        try a.remainders[index],
        try b.remainders[index],
        a.scheme.moduli[index],
      )
    )
  })

  prove every modulus in a.scheme.moduli { modular.keeps_remainders(operation, modulus) } by {
    modular.operations_keep_remainders(operation, modulus)
  }

  Encoded { scheme: a.scheme, remainders, bounds }
}

// Whether the numbers share a scheme, and no values within their bounds would leave its range.
pub spec fn is_allowed(operation: Operation, a: Encoded, b: Encoded) -> Bool {
  a.scheme == b.scheme and a.scheme.range.holds_results(operation, a.bounds, b.bounds)
}

// Whether `answer` encodes the operation's result, whichever numbers `a` and `b` stand for. Its
// bounds have that result, and each part that's right in both of them is right in it. Right or
// wrong, each part is below its modulus, and comes from just the two in the same place. An
// operand's dispute isn't passed on.
pub spec fn is_result(answer: Encoded, operation: Operation, a: Encoded, b: Encoded) -> Bool {
  answer.scheme == a.scheme
    and not answer.has_dispute()
    and answer.bounds.is_reach(operation, a.bounds, b.bounds)
    and every index in 0..a.remainders.size {
      answer.is_missing(index) == (a.is_missing(index) or b.is_missing(index))
        and answer.is_reduced(index)
        and is_worked_out(answer, operation, a, b, index)
        and every x: Integer {
          every y: Integer {
            if a.is_right(index, x.value()) and b.is_right(index, y.value()) {
              answer.is_right(index, exact(operation, x.value(), y.value()))
            }
          }
        }
    }
}

// Whether the part at `index` is missing, or is some number's remainder, and so fits the width.
pub spec fn Encoded.is_reduced(self, index: Int) -> Bool {
  if @remainders.get(index) is some(some(remainder)) { 0 <= remainder < @scheme.moduli[index] }
}

// Whether the answer's part at `index` comes from whatever `a` and `b` hold there, if they both do.
pub spec fn is_worked_out(
  answer: Encoded,
  operation: Operation,
  a: Encoded,
  b: Encoded,
  index: Int,
) -> Bool {
  if a.remainders.get(index) is some(some(x)) and b.remainders.get(index) is some(some(y)) {
    answer.is_right(index, exact(operation, x, y))
  }
}
