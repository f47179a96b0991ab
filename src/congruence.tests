test "Sunzi's puzzle: by threes 2 are left, by fives 3, and by sevens 2" {
  joined = Congruence().join(2, 3).join(3, 5).join(2, 7)
  expect joined.remainder.to_int() == 23 and joined.modulus.to_int() == 105
}
