expect "{Range(-3, 12)}" == "-3..=12"
expect Range(1, 0) fails :empty_range
expect reach(:mul, Range(-3, 2), Range(-5, 4)) == Range(-12, 15)
expect Range(0, 9).covers(Range(0, 9))
expect not Range(0, 9).covers(Range(-1, 9)) and not Range(0, 9).covers(Range(0, 10))

type Small = Int where -6 <= it <= 6

test "the reach is from the least result to the greatest" (operation: Operation, ends: [Small; 4]) {
  (a_low, a_high) = (min(ends[0], ends[1]), max(ends[0], ends[1]))
  (b_low, b_high) = (min(ends[2], ends[3]), max(ends[2], ends[3]))
  var results = List<Int>()
  for x in a_low..=a_high {
    for y in b_low..=b_high {
      results.push(match operation {
        :add => x + y
        :sub => x - y
        :mul => x * y
      })
    }
  }

  results.sort()
  expect reach(operation, Range(a_low, a_high), Range(b_low, b_high))
    == Range(results[0], results[results.size - 1])
}

test "a reach can be wider than an Int" {
  all = Range(Int.min_value(), Int.max_value())
  expect reach(:mul, all, all).high == Integer.from_int(2).pow(126)
}
