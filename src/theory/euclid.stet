// What stays true as Euclid's algorithm runs on a modulus and a remainder. Nothing here is
// compiled.
import ./divisibility { combination, divides }

// The last two values, each with the multiplier that makes it from the remainder.
pub spec data Rows { previous: Int, previous_multiplier: Int, current: Int, multiplier: Int }

pub spec fn first_rows(remainder: Int, modulus: Int) -> Rows {
  Rows {
    previous: modulus,
    previous_multiplier: 0,
    current: remainder.floor_mod(modulus),
    multiplier: 1,
  }
}

pub spec fn Rows.next(self, quotient: Int) -> Rows {
  Rows {
    previous: @current,
    previous_multiplier: @multiplier,
    current: @previous - quotient * @current,
    multiplier: @previous_multiplier - quotient * @multiplier,
  }
}

// The values fall, and each is its multiplier times the remainder, give or take the modulus. The
// multipliers have opposite signs, and the rows' determinant is always the modulus in size.
pub spec fn Rows.are_for(self, remainder: Int, modulus: Int) -> Bool {
  opaque

  determinant = @previous * @multiplier - @current * @previous_multiplier
  0 <= @current < @previous
    and divides(modulus, @previous - @previous_multiplier * remainder)
    and divides(modulus, @current - @multiplier * remainder)
    and if @multiplier > 0 {
      @previous_multiplier <= 0 and determinant == modulus
    } else {
      @multiplier < 0 <= @previous_multiplier and determinant == -modulus
    }
}

pub proof fn at_start(remainder: Int, modulus: Int) {
  require modulus > 0
  claim first_rows(remainder, modulus).are_for(remainder, modulus)
}

pub proof fn after_step(rows: Rows, quotient: Int, remainder: Int, modulus: Int) {
  require rows.are_for(remainder, modulus), 0 <= rows.next(quotient).current < rows.current
  claim rows.next(quotient).are_for(remainder, modulus)
  claim rows.next(quotient).multiplier != 0
    and -modulus <= rows.next(quotient).multiplier <= modulus
}

// The number that some parts came from, and the products of the right and the wrong parts' moduli.
pub spec data Origin { value: Int, right: Int, wrong: Int }

// Whether joining those parts could have given this remainder and modulus.
pub spec fn Origin.explains(self, remainder: Int, modulus: Int) -> Bool {
  @wrong >= 1 and modulus == @right * @wrong and divides(@right, remainder - @value)
}

// Whether the number is within `radius` of 0, and the right parts weigh enough to find it there.
pub spec fn Origin.stands_out(self, radius: Int) -> Bool {
  -radius <= @value <= radius and @right > 2 * radius * @wrong
}

// In the first row whose value over its multiplier is within the radius, that ratio is the number.
pub proof fn first_small_ratio(
  rows: Rows,
  origin: Origin,
  remainder: Int,
  modulus: Int,
  radius: Int,
) {
  require rows.are_for(remainder, modulus),
    origin.explains(remainder, modulus),
    origin.stands_out(radius)
  require rows.previous > radius * max(rows.previous_multiplier, -rows.previous_multiplier)
  require rows.current <= radius * max(rows.multiplier, -rows.multiplier)
  claim rows.current == rows.multiplier * origin.value

  miss_is_multiple(origin, rows.previous, rows.previous_multiplier, remainder, modulus)
  miss_is_multiple(origin, rows.current, rows.multiplier, remainder, modulus)
  previous_miss = (rows.previous - rows.previous_multiplier * origin.value) / origin.right
  miss = (rows.current - rows.multiplier * origin.value) / origin.right
  if rows.multiplier > 0 {
    miss_is_zero(rows, origin, radius, previous_miss, miss)
  } else {
    mirrored = Rows {
      ..rows,
      previous_multiplier: -rows.previous_multiplier,
      multiplier: -rows.multiplier,
    }

    miss_is_zero(mirrored, Origin { ..origin, value: -origin.value }, radius, previous_miss, miss)
  }
}

// A row's value misses its multiplier times the number by a multiple of the right parts' product.
proof fn miss_is_multiple(
  origin: Origin,
  value: Int,
  multiplier: Int,
  remainder: Int,
  modulus: Int,
) {
  require origin.explains(remainder, modulus), divides(modulus, value - multiplier * remainder)

  spec miss = value - multiplier * origin.value
  claim miss == miss / origin.right * origin.right

  gap = value - multiplier * remainder
  combination(origin.right, gap, 1, remainder - origin.value, multiplier, miss)
}

// The same with a positive multiplier, and with each row's miss counted in those multiples.
proof fn miss_is_zero(rows: Rows, origin: Origin, radius: Int, previous_miss: Int, miss: Int) {
  require origin.wrong >= 1,
    origin.stands_out(radius),
    rows.previous_multiplier <= 0 < rows.multiplier
  require rows.previous * rows.multiplier - rows.current * rows.previous_multiplier
    == origin.right * origin.wrong
  require rows.previous > radius * -rows.previous_multiplier,
    0 <= rows.current <= radius * rows.multiplier
  require rows.previous - rows.previous_multiplier * origin.value == previous_miss * origin.right
  require rows.current - rows.multiplier * origin.value == miss * origin.right
  claim miss == 0

  back = -rows.previous_multiplier

  // The value is within the radius, and stays so when both are scaled.
  mul_monotonic(origin.value, radius, back)

  // Scaling each row by the other's multiplier makes the value cancel when they're added.
  multiply_both_sides(
    rows.previous + back * origin.value,
    previous_miss * origin.right,
    rows.multiplier,
  )
  multiply_both_sides(rows.current - rows.multiplier * origin.value, miss * origin.right, back)

  // The determinant, divided by the right parts' product.
  prove previous_miss * rows.multiplier + miss * back == origin.wrong

  // The previous ratio is outside the radius, so that row does miss.
  cancel(previous_miss, 0, origin.right)

  // It takes a large value to miss by so much.
  prove rows.previous > radius * origin.wrong

  if miss > 0 {
    // The multiplier is then at most the wrong parts' product, which is too small to miss by so
    // much.
    mul_monotonic(1, previous_miss, rows.multiplier)
  } else if miss < 0 {
    // The number is then at least the previous value over that product, which is outside the
    // radius.
    multiply_both_sides(previous_miss * rows.multiplier + miss * back, origin.wrong, origin.value)
    multiply_both_sides(
      rows.current - rows.multiplier * origin.value,
      miss * origin.right,
      previous_miss,
    )
    mul_monotonic(1, -miss, rows.previous)
  }
}

proof fn cancel(a: Int, b: Int, factor: Int) {
  require factor > 0
  claim (a * factor < b * factor) == (a < b) and (a * factor == b * factor) == (a == b)
}
