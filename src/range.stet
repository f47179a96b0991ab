// Ranges of integers, and how far arithmetic on their members can reach.
import big { Integer }
import ./refusal { Refusal }

pub type Operation = add | sub | mul

// What an operation means, in exact arithmetic.
pub spec fn exact(operation: Operation, x: Int, y: Int) -> Int {
  match operation {
    :add => x + y
    :sub => x - y
    :mul => x * y
  }
}

// The integers from `low` to `high`, including both. It's never empty.
pub type Range { pub readonly low: Integer, pub readonly high: Integer }
  claim @low.value() <= @high.value()

pub Range is Equal

pub Range is Shown {
  fn text(self) -> Text { "{@low}..={@high}" }
}

pub spec fn Range.holds(self, x: Int) -> Bool { @low.value() <= x <= @high.value() }

pub fn Range.new(low: Int, high: Int) -> Range fails Refusal {
  claim succeeds == (low <= high)
  claim if succeeds { result.low.value() == low and result.high.value() == high }

  Range.from_big(Integer.from_int(low), Integer.from_int(high))
}

// Makes a range whose ends can be of any size.
pub fn Range.from_big(take low: Integer, take high: Integer) -> Range fails Refusal {
  claim succeeds == ((old low).value() <= (old high).value())
  claim if succeeds { result.low == old low and result.high == old high }

  if low.compare(high) > 0 { fail :empty_range }
  Range { low, high }
}

pub fn Range.has(self, value: Integer) -> Bool {
  claim result == @holds(value.value())

  @low.compare(value) <= 0 and value.compare(@high) <= 0
}

// Returns true if all of `other` is inside this range.
pub fn Range.covers(self, other: Range) -> Bool {
  claim result == (@holds(other.low.value()) and @holds(other.high.value()))

  @has(other.low) and @has(other.high)
}

// The distance between the two ends, which is one less than the number of members.
pub fn Range.span(self) -> Integer {
  claim result.value() == @high.value() - @low.value()

  @high.sub(@low)
}

// Whether the operation gives `target` for some end of `a` and some end of `b`.
pub spec fn is_reached(operation: Operation, a: Range, b: Range, target: Int) -> Bool {
  target == exact(operation, a.low.value(), b.low.value())
    or target == exact(operation, a.low.value(), b.high.value())
    or target == exact(operation, a.high.value(), b.low.value())
    or target == exact(operation, a.high.value(), b.high.value())
}

// Whether this range has the operation's result for all members of `a` and `b`.
internal spec fn Range.holds_results(self, operation: Operation, a: Range, b: Range) -> Bool {
  every x: Integer {
    every y: Integer {
      if a.holds(x.value()) and b.holds(y.value()) {
        @holds(exact(operation, x.value(), y.value()))
      }
    }
  }
}

// Whether it's the smallest range that does.
internal spec fn Range.is_reach(self, operation: Operation, a: Range, b: Range) -> Bool {
  @holds_results(operation, a, b)
    and is_reached(operation, a, b, @low.value())
    and is_reached(operation, a, b, @high.value())
}

// Returns the smallest range that has the operation's result for all members of `a` and `b`.
pub fn reach(operation: Operation, a: Range, b: Range) -> Range {
  claim result.is_reach(operation, a, b)

  match operation {
    :add => Range { low: a.low.add(b.low), high: a.high.add(b.high) }
    :sub => Range { low: a.low.sub(b.high), high: a.high.sub(b.low) }
    :mul => {
      products = hull(scaled(b, a.low), scaled(b, a.high))
      prove every x: Integer {
        every y: Integer {
          if a.holds(x.value()) and b.holds(y.value()) { products.holds(x.value() * y.value()) }
        }
      } by {
        product_is_between(a.low.value(), x.value(), a.high.value(), y.value())
        product_is_between(b.low.value(), y.value(), b.high.value(), a.low.value())
        product_is_between(b.low.value(), y.value(), b.high.value(), a.high.value())
      }

      products
    }
  }
}

// Returns the smallest range that covers every item's bounds, or `protected` if there are no items.
// It takes the items, and not a list of their bounds, so that those needn't be copied.
pub fn covering_bounds<T>(protected: Range, items: [T], bounds_of: fn(T) -> read Range) -> Range {
  claim every item in items { result.covers(bounds_of(item)) }
  claim if items.is_empty() {
    result == protected
  } else {
    has_ends_from(result, items.map(item => bounds_of(item)))
  }

  if items.is_empty() { return protected }
  var covering = copy bounds_of(items[0])
  for item in items { covering = hull(covering, bounds_of(item)) }
  covering
}

// Whether each end of `covering` is that end of one of the bounds.
pub spec fn has_ends_from(covering: Range, all_bounds: [Range]) -> Bool {
  any bounds in all_bounds { bounds.low.value() == covering.low.value() }
    and any bounds in all_bounds { bounds.high.value() == covering.high.value() }
}

// Returns the smallest range that covers both.
fn hull(take a: Range, b: Range) -> Range {
  claim result.low.value() == min((old a).low.value(), b.low.value())
  claim result.high.value() == max((old a).high.value(), b.high.value())

  Range {
    low: if a.low.compare(b.low) <= 0 { a.low } else { b.low },
    high: if a.high.compare(b.high) >= 0 { a.high } else { b.high },
  }
}

fn scaled(range: Range, factor: Integer) -> Range {
  spec from_low = factor.value() * range.low.value()
  spec from_high = factor.value() * range.high.value()

  claim result.low.value() == min(from_low, from_high)
  claim result.high.value() == max(from_low, from_high)

  (a, b) = (factor.mul(range.low), factor.mul(range.high))
  if a.compare(b) <= 0 { Range { low: a, high: b } } else { Range { low: b, high: a } }
}

proof fn product_is_between(low: Int, x: Int, high: Int, factor: Int) {
  require low <= x <= high
  claim min(low * factor, high * factor) <= x * factor <= max(low * factor, high * factor)
}
