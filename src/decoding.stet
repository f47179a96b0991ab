// Gets a number back from its parts, and names those that disagree with it.
part of encoded

// A number, and the positions of the parts that didn't arrive and that disagree with it.
pub data Decoded { value: Integer, missing: List<Int>, wrong: List<Int> }

// More has gone wrong with a number's parts than its scheme tolerates.
pub type Damage = too_many_missing | too_many_wrong

pub Damage is Shown {
  fn text(self) -> Text {
    match self {
      :too_many_missing => "more parts are missing than the scheme tolerates"
      :too_many_wrong => "more parts are wrong than the scheme tolerates"
    }
  }
}

pub fn Encoded.decode(self) -> Decoded fails Damage {
  missing = @find_missing()
  if missing.size > @scheme.faults.missing { fail :too_many_missing }

  var joined = Congruence()
  for index, part in @remainders {
    remainder = part else continue
    joined = joined.join(remainder, @scheme.moduli[index])
  }

  above_low = joined.remainder.sub(@bounds.low).div_rem_floor(joined.modulus) else never
  value = @bounds.low.add(above_low.remainder)
  wrong = @find_wrong(value)
  if not @bounds.has(value) or wrong.size > @scheme.faults.wrong { fail :too_many_wrong }
  Decoded { value, missing, wrong }
}

fn Encoded.find_missing(self) -> List<Int> {
  var missing = List<Int>()
  for index, part in @remainders {
    if part is none { missing.push(index) }
  }

  missing
}

fn Encoded.find_wrong(self, value: Integer) -> List<Int> {
  var wrong = List<Int>()
  for index, part in @remainders {
    remainder = part else continue
    if remainder != modular.reduce(value, @scheme.moduli[index]) { wrong.push(index) }
  }

  wrong
}
