// Why decoding gets the exact number back. Nothing here is compiled.
part of encoded

spec fn Encoded.vote(self, index: Int, x: Int) -> Vote {
  if @is_missing(index) { :missing } else if @is_right(index, x) { :right } else { :wrong }
}

spec fn Encoded.votes_on(self, x: Int) -> [Vote] {
  range_list(0, @remainders.size).map(index => @vote(index, x))
}

spec fn Encoded.count(self, kind: Vote, x: Int, end: Int) -> Int {
  votes.tally(@votes_on(x), kind, end)
}

// The votes of the parts that agree with both numbers. The others count as missing.
spec fn Encoded.shared_votes(self, x: Int, y: Int) -> [Vote] {
  range_list(0, @remainders.size).map(index => {
    if @is_right(index, x) and @is_right(index, y) { Vote.right } else { Vote.missing }
  })
}

// Parts never stand for two numbers, since enough would agree with both to make them equal.
pub proof fn answer_is_unique(number: Encoded, x: Int, y: Int) {
  require number.stands_for(x), number.stands_for(y)
  claim x == y

  moduli = number.scheme.moduli
  shared = number.shared_votes(x, y)
  counts_match_faults(number, x, moduli.size)
  counts_match_faults(number, y, moduli.size)
  shared_lead(number, x, y, moduli.size)
  votes.right_votes_win(moduli, shared, number.scheme.needed_parts())
  end = votes.decisive_point(shared, number.scheme.needed_parts(), 0)
  prove every index in 0..end {
    if shared[index] is :right { divides(moduli[index], x - y) }
  } by {
    divisibility.same_remainder(x, y, moduli[index])
  }

  votes.weight_divides(moduli, shared, end, x - y)
  divisibility.small_multiple_is_zero(weight(moduli, shared, :right, end), x - y)
}

proof fn shared_lead(number: Encoded, x: Int, y: Int, end: Int) {
  require 0 <= end <= number.remainders.size
  claim votes.lead(number.shared_votes(x, y), end)
    >= end
      - number.count(:missing, x, end)
      - number.count(:wrong, x, end)
      - number.count(:wrong, y, end)

  if end > 0 { shared_lead(number, x, y, end - 1) }
}

proof fn counts_match_faults(number: Encoded, x: Int, end: Int) {
  require 0 <= end <= number.remainders.size

  spec missing = range_list(0, end).filter(index => number.is_missing(index))
  spec wrong = range_list(0, end).filter(index => number.is_wrong(index, x))
  claim number.count(:missing, x, end) == missing.size
    and number.count(:wrong, x, end) == wrong.size
  claim number.count(:right, x, end) == end - missing.size - wrong.size

  if end > 0 { counts_match_faults(number, x, end - 1) }
}
