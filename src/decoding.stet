// Gets a number back from its parts, and names those that disagree with it.
part of encoded

// A number, and the positions of the parts that didn't arrive and that disagree with it.
pub data Decoded { value: Integer, missing: List<Int>, wrong: List<Int> }

// More has gone wrong with a number's parts than its scheme tolerates.
pub type Damage = too_many_missing | too_many_wrong

pub Damage is Shown {
  fn text(self) -> Text {
    match self {
      :too_many_missing => "more parts are missing than the scheme tolerates"
      :too_many_wrong => "more parts are wrong than the scheme tolerates"
    }
  }
}

// Whether the part at `index` is there, and is disputed or isn't what encoding `x` would give.
pub spec fn Encoded.is_wrong(self, index: Int, x: Int) -> Bool {
  not @is_missing(index) and (@disputed.has(index) or not @is_right(index, x))
}

pub spec fn Encoded.missing_parts(self) -> [Int] {
  range_list(0, @remainders.size).filter(index => @is_missing(index))
}

pub spec fn Encoded.wrong_parts(self, x: Int) -> [Int] {
  range_list(0, @remainders.size).filter(index => @is_wrong(index, x))
}

// Whether these are the parts of `x`, with no more missing or wrong than the scheme promises.
pub spec fn Encoded.stands_for(self, x: Int) -> Bool {
  @bounds.holds(x)
    and @missing_parts().size <= @scheme.faults.missing
    and @wrong_parts(x).size <= @scheme.faults.wrong
}

// Returns the number, and names its missing and wrong parts. It fails if no number within the
// bounds could have come to these parts by the faults that the scheme tolerates.
pub fn Encoded.decode(self) -> Decoded fails Damage {
  // With no more faults than promised, the exact number comes back.
  claim every x: Integer {
    if @stands_for(x.value()) { succeeds and result.value.value() == x.value() }
  }

  // No damage can make it hang or crash. Only the big integer library recurses.
  claim terminates
  claim never panics except ["deep recursion"]

  // Guesses are the slow part, and no damage causes more than the promised wrong parts would.
  claim correction.best_guess.calls.size <= @scheme.faults.wrong + 1

  // An answer never takes more damage than promised to explain, and just its faults are named.
  claim if succeeds { @stands_for(result.value.value()) }
  claim if succeeds { result.missing == @missing_parts() }
  claim if succeeds { result.wrong == @wrong_parts(result.value.value()) }
  claim (fails :too_many_missing) == (@missing_parts().size > @scheme.faults.missing)

  missing = @find_missing()
  if missing.size > @scheme.faults.missing { fail :too_many_missing }

  // `best_guess` weighs each part by its modulus, so over all the parts, a few large wrong ones
  // could outweigh more small right ones. But the moduli rise, so the right ones are sure to weigh
  // enough at the first point where they outnumber the wrong ones by `needed`. That's after
  // `needed` parts and two more for each wrong one. (Guruswami, Sahai and Sudan, 2000.)
  needed = @scheme.needed_parts()
  var joined = Congruence(), joined_count = 0
  prove every x: Integer {
    end = @sure_point(x.value())
    if @stands_for(x.value()) { 0 < end <= @remainders.size and not @is_missing(end - 1) }
  } by {
    sure_point_is_decisive(self, x.value())
  }

  for index, part in @remainders {
    invariant @has_joined(joined, joined_count, index)
    invariant every x: Integer {
      if @stands_for(x.value()) { index < @sure_point(x.value()) }
    }

    invariant 2 * correction.best_guess.calls.size <= max(joined_count - needed + 2, 0)

    // Only more wrong parts than promised could call for another guess.
    if joined_count == needed + 2 * @scheme.faults.wrong {
      prove every x: Integer { not @stands_for(x.value()) } by {
        sure_point_comes_soon(self, x.value(), index)
      }

      break
    }

    remainder = part else continue
    proof next_modulus_is_coprime(self, index, index)
    joined = joined.join(remainder, @scheme.moduli[index])
    joined_count += 1
    prove @has_joined(joined, joined_count, index + 1)
    prove every x: Integer {
      if @stands_for(x.value()) and @sure_point(x.value()) == index + 1 {
        joined_count >= needed
          and (joined_count - needed) % 2 == 0
          and correction.can_find(@origin(x.value(), index + 1), joined, @scheme.range)
      }
    } by {
      found_at_sure_point(self, x.value(), joined, joined_count, index + 1)
    }

    if joined_count < needed or (joined_count - needed) % 2 != 0 { continue }
    value = correction.best_guess(joined, @scheme.range)
    if not @bounds.has(value) { continue }
    wrong = @find_wrong(value)
    if wrong.size > @scheme.faults.wrong { continue }

    prove every x: Integer {
      if @stands_for(x.value()) { x.value() == value.value() }
    } by {
      answer_is_unique(self, x.value(), value.value())
    }

    return Decoded { value, missing, wrong }
  }

  fail :too_many_wrong
}

fn Encoded.find_missing(self) -> List<Int> {
  claim result == @missing_parts()

  var missing = List<Int>()
  for index, part in @remainders {
    if part is none { missing.push(index) }
  }

  missing
}

fn Encoded.find_wrong(self, value: Integer) -> List<Int> {
  claim result == @wrong_parts(value.value())

  var wrong = List<Int>()
  for index, part in @remainders {
    remainder = part else continue
    if remainder != modular.reduce(value, @scheme.moduli[index]) or @disputed.has(index) {
      wrong.push(index)
    }
  }

  wrong
}
