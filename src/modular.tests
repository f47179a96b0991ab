expect reduce(Integer.from_int(-10).pow(21), 7) == 1
expect apply(:sub, 2, 5, 7) == 4
expect apply(:mul, Int.min_value(), Int.min_value(), Int.max_value()) == 1

test "a number times its inverse is 1" (any_int: Int, modulus: Modulus) {
  n = any_int.floor_mod(modulus)
  if n.gcd(modulus) == 1 {
    expect i128(n) * inverse(Integer.from_int(n), modulus).floor_mod(modulus) % modulus == 1
  }
}
