// Why decoding gets the exact number back. Nothing here is compiled.
part of encoded

spec fn Encoded.vote(self, index: Int, x: Int) -> Vote {
  if @is_missing(index) { :missing } else if @is_wrong(index, x) { :wrong } else { :right }
}

spec fn Encoded.votes_on(self, x: Int) -> [Vote] {
  range_list(0, @remainders.size).map(index => @vote(index, x))
}

spec fn Encoded.count(self, kind: Vote, x: Int, end: Int) -> Int {
  votes.tally(@votes_on(x), kind, end)
}

// The votes of the parts that agree with both numbers. The others count as missing.
spec fn Encoded.shared_votes(self, x: Int, y: Int) -> [Vote] {
  range_list(0, @remainders.size).map(index => {
    if @is_right(index, x) and @is_right(index, y) { Vote.right } else { Vote.missing }
  })
}

// Parts never stand for two numbers, since enough would agree with both to make them equal.
pub proof fn answer_is_unique(number: Encoded, x: Int, y: Int) {
  require number.stands_for(x), number.stands_for(y)
  claim x == y

  moduli = number.scheme.moduli
  shared = number.shared_votes(x, y)
  counts_match_faults(number, x, moduli.size)
  counts_match_faults(number, y, moduli.size)
  shared_lead(number, x, y, moduli.size)
  votes.right_votes_win(moduli, shared, number.scheme.needed_parts())
  end = votes.decisive_point(shared, number.scheme.needed_parts(), 0)
  prove every index in 0..end {
    if shared[index] is :right { divides(moduli[index], x - y) }
  } by {
    divisibility.same_remainder(x, y, moduli[index])
  }

  votes.weight_divides(moduli, shared, end, x - y)
  divisibility.small_multiple_is_zero(weight(moduli, shared, :right, end), x - y)
}

proof fn shared_lead(number: Encoded, x: Int, y: Int, end: Int) {
  require 0 <= end <= number.remainders.size
  claim votes.lead(number.shared_votes(x, y), end)
    >= end
      - number.count(:missing, x, end)
      - number.count(:wrong, x, end)
      - number.count(:wrong, y, end)

  if end > 0 { shared_lead(number, x, y, end - 1) }
}

proof fn counts_match_faults(number: Encoded, x: Int, end: Int) {
  require 0 <= end <= number.remainders.size

  spec missing = range_list(0, end).filter(index => number.is_missing(index))
  spec wrong = range_list(0, end).filter(index => number.is_wrong(index, x))
  claim number.count(:missing, x, end) == missing.size
    and number.count(:wrong, x, end) == wrong.size
  claim number.count(:right, x, end) == end - missing.size - wrong.size

  if end > 0 { counts_match_faults(number, x, end - 1) }
}

// Whether `joined` has been made from just the parts before `end`, and `count` is how many they
// are.
spec fn Encoded.has_joined(self, joined: Congruence, count: Int, end: Int) -> Bool {
  opaque

  0 <= end <= @remainders.size
    and count == end - @count(:missing, 0, end)
    and joined.modulus.value() == @present_weight(end)
    and every index in 0..end {
      if @remainders[index] is some(remainder) { joined.implies(remainder, @scheme.moduli[index]) }
    }
}

// The product of the moduli of the parts before `end` that aren't missing.
spec fn Encoded.present_weight(self, end: Int) -> Int {
  if end <= 0 or end > @remainders.size { return 1 }
  earlier = @present_weight(end - 1)
  if @is_missing(end - 1) { earlier } else { earlier * @scheme.moduli[end - 1] }
}

// How far decoding has to go through the parts to be sure of finding `x`.
spec fn Encoded.sure_point(self, x: Int) -> Int {
  votes.decisive_point(@votes_on(x), @scheme.needed_parts(), 0)
}

proof fn next_modulus_is_coprime(number: Encoded, end: Int, next: Int) {
  require 0 <= end <= next < number.remainders.size
  claim are_coprime(number.present_weight(end), number.scheme.moduli[next])

  moduli = number.scheme.moduli
  if end > 0 {
    next_modulus_is_coprime(number, end - 1, next)
    coprime.product_is_coprime(number.present_weight(end - 1), moduli[end - 1], moduli[next])
  }
}

proof fn present_parts_are_right_or_wrong(number: Encoded, x: Int, end: Int) {
  require 0 <= end <= number.remainders.size

  spec right = weight(number.scheme.moduli, number.votes_on(x), :right, end)
  spec wrong = weight(number.scheme.moduli, number.votes_on(x), :wrong, end)
  claim number.present_weight(end) == right * wrong
  claim number.count(:missing, 0, end) == number.count(:missing, x, end)

  if end > 0 { present_parts_are_right_or_wrong(number, x, end - 1) }
}

// The sure point comes just after a part that's there, and the right parts weigh enough by then.
proof fn sure_point_is_decisive(number: Encoded, x: Int) {
  require number.stands_for(x)

  spec needed = number.scheme.needed_parts()
  spec capacity = product(number.scheme.moduli[..needed])
  spec end = number.sure_point(x)
  claim 0 < end <= number.remainders.size and not number.is_missing(end - 1)
  claim votes.is_decisive(number.scheme.moduli, number.votes_on(x), needed, capacity, end)

  counts_match_faults(number, x, number.remainders.size)
  votes.right_votes_win(number.scheme.moduli, number.votes_on(x), needed)
}

// It never takes more than the needed parts, and two for each wrong one that was promised.
proof fn sure_point_comes_soon(number: Encoded, x: Int, end: Int) {
  require 0 <= end <= number.remainders.size

  spec most = number.scheme.needed_parts() + 2 * number.scheme.faults.wrong
  claim if number.stands_for(x) and end < number.sure_point(x) {
    end - number.count(:missing, 0, end) < most
  }

  votes.lead_is_short_before(number.votes_on(x), number.scheme.needed_parts(), 0, end)
  votes.tally_grows(number.votes_on(x), :wrong, end, number.remainders.size)
  counts_match_faults(number, x, end)
  counts_match_faults(number, x, number.remainders.size)
  present_parts_are_right_or_wrong(number, x, end)
}

spec fn Encoded.origin(self, x: Int, end: Int) -> Origin {
  Origin {
    value: x,
    right: weight(@scheme.moduli, @votes_on(x), :right, end),
    wrong: weight(@scheme.moduli, @votes_on(x), :wrong, end),
  }
}

// Decoding makes a guess at the sure point, and has all that it takes to guess right.
proof fn found_at_sure_point(number: Encoded, x: Int, joined: Congruence, count: Int, end: Int) {
  require number.stands_for(x), number.has_joined(joined, count, end), end == number.sure_point(x)

  spec extra = count - number.scheme.needed_parts()
  claim extra >= 0 and extra % 2 == 0
  claim correction.can_find(number.origin(x, end), joined, number.scheme.range)

  moduli = number.scheme.moduli
  gap = joined.remainder.value() - x
  sure_point_is_decisive(number, x)
  counts_match_faults(number, x, end)
  present_parts_are_right_or_wrong(number, x, end)
  prove every index in 0..end {
    if number.votes_on(x)[index] is :right { divides(moduli[index], gap) }
  } by {
    remainder = x.floor_mod(moduli[index])
    divisibility.remainder_is_congruent(x, moduli[index])
    divisibility.combination(
      moduli[index],
      joined.remainder.value() - remainder,
      1,
      x - remainder,
      -1,
      gap,
    )
  }

  votes.weight_divides(moduli, number.votes_on(x), end, gap)
  span = number.scheme.range.high.value() - number.scheme.range.low.value()
  mul_monotonic(
    span + 1,
    product(moduli[..number.scheme.needed_parts()]),
    number.origin(x, end).wrong,
  )
}
