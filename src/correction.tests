test "a number is found though one of its remainders was wrong" {
  value = each(-5..=20)
  joined = Congruence().join(value, 11).join(each(0..7), 7).join(value, 16)
  expect best_guess(joined, Range(-5, 20)).to_int() == value
}
