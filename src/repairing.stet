// Rebuilds every share of a list from those that are left.
import big { Integer }
import ./encoded { Damage }
import ./layout { Heading, Layout }
import ./modular
import ./moduli { Modulus }
import ./reading { Vote, hold_vote, is_outcome, read_number, stand_for }
import ./refusal { Refusal }
import ./writing { Slot }

// A fresh share for each position, and in order, the positions whose slots don't hold theirs.
pub data Repaired { shares: List<List<u8>>, to_rewrite: List<Int> }

// The first number of a list that couldn't be decoded, counting from 0, and why.
pub data Undecodable { place: Int, damage: Damage }

pub Undecodable is Shown {
  fn text(self) -> Text { "number {@place} of the list can't be decoded: {@damage}" }
}

pub fn repair_shares(layout: Layout, slots: [Slot]) -> Repaired
    fails Refusal | Damage | Undecodable {
  claim every heading: Heading {
    every values: List<Integer> {
      if stand_for(layout, slots, heading, values) {
        succeeds and are_shares_of(result.shares, layout, heading, values)
      }
    }
  }

  claim if succeeds {
    result.shares.size == slots.size and result.to_rewrite == differing(slots, result.shares)
  }

  // Until it starts to decode, it fails as reading the emptied slots does, unless these can be
  // read.
  spec emptied = empty_spoiled(layout, slots)
  spec can_read = hold_vote(layout, slots) succeeds
  claim (succeeds or fails Undecodable(_)) == (can_read or hold_vote(layout, emptied) succeeds)
  claim if hold_vote(layout, emptied) fails Damage(damage) {
    can_read or (fails Damage(same) and same == damage)
  }

  shares = rebuild(layout, empty_spoiled(layout, slots)) catch Damage.too_many_missing {
    // A list that's within the promise as it's read has to be repaired too (rule 10 in NOTES.md).
    // There the spoiled shares count as wrong.
    rebuild(layout, slots) catch Damage(_) { fail Damage.too_many_missing }
  }

  var to_rewrite = List<Int>()
  for index, share in shares {
    if slots[index] != share { to_rewrite.push(index) }
  }

  Repaired { shares, to_rewrite }
}

// Returns the slots, with none for each share that a worker would be refused.
pub fn empty_spoiled(layout: Layout, slots: [Slot]) -> List<Slot> {
  List.filled_by(slots.size, index => {
    share = try slots[index]
    is_sound = index < layout.scheme.moduli.size and layout.read_heading(index, share) is not none
    if is_sound { some(share) } else { none }
  })
}

// Returns a fresh share for each position. It counts faults as reading does.
fn rebuild(layout: Layout, slots: [Slot]) -> List<List<u8>> fails Refusal | Damage | Undecodable {
  vote = hold_vote(layout, slots)
  proof reading.winner_makes_sense(layout, slots, vote.heading)
  write_values(layout, vote.heading, decode_all(layout, slots, vote))
}

// It keeps only the values, since an encoded number takes far more memory.
fn decode_all(layout: Layout, slots: [Slot], vote: Vote) -> List<Integer> fails Undecodable {
  proved require is_outcome(vote, layout, slots)
  claim if succeeds { result.size == vote.heading.count }
  claim every expected: List<Integer> {
    if stand_for(layout, slots, vote.heading, expected) { succeeds and result == expected }
  }

  var values = List<Integer>()
  for place in 0..vote.heading.count {
    // Within the promise, each value so far is the exact one.
    invariant every expected: List<Integer> {
      if stand_for(layout, slots, vote.heading, expected) { values == expected[..place] }
    }

    number = read_number(layout, slots, vote, place)
    prove every expected: List<Integer> {
      if stand_for(layout, slots, vote.heading, expected) {
        number.stands_for(expected[place].value())
      }
    } by {
      reading.reading_counts_every_fault(
        number,
        layout,
        slots,
        vote.heading,
        place,
        expected[place].value(),
      )
    }

    decoded = number.decode() catch damage { fail Undecodable { place, damage } }
    prove every expected: List<Integer> {
      if stand_for(layout, slots, vote.heading, expected) { decoded.value == expected[place] }
    } by {
      decoded.value.equals_by_value(expected[place])
    }

    values.push(decoded.value)
  }

  values
}

fn write_values(layout: Layout, heading: Heading, values: [Integer]) -> List<List<u8>> {
  proved require layout.makes_sense(heading), values.size == heading.count
  claim are_shares_of(result, layout, heading, values)

  var shares = List<List<u8>>()
  for index, modulus in layout.scheme.moduli {
    invariant shares.size == index

    remainders = values.map(value => modular.reduce(value, modulus))
    prove remainders == remainders_of(values, modulus)
    shares.push(layout.write(index, heading.bounds, remainders))
  }

  shares
}

// Whether these are all the shares of an undamaged list of these values.
pub spec fn are_shares_of(
  shares: [List<u8>],
  layout: Layout,
  heading: Heading,
  values: [Integer],
) -> Bool {
  shares.size == layout.scheme.moduli.size and every index, share in shares {
    layout.is_share_of(share, index, heading, remainders_of(values, layout.scheme.moduli[index]))
  }
}

pub spec fn remainders_of(values: [Integer], modulus: Modulus) -> [Int] {
  values.map(value => value.value().floor_mod(modulus))
}

// The positions whose slots are empty, or hold anything but their share.
pub spec fn differing(slots: [Slot], shares: [List<u8>]) -> [Int] {
  require slots.size == shares.size

  range_list(0, slots.size)
    .filter(index => not (slots[index] is some(held) and held == shares[index]))
}
