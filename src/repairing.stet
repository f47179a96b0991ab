// Rebuilds every share of a list from those that are left.
part repairing_proof

import big { Integer }
import ./encoded { Damage }
import ./layout { Heading, Layout }
import ./modular
import ./moduli { Modulus }
import ./reading {
  Verdict, empty_slots, gives, hold_vote, is_empty, is_verdict, is_readable, is_spoiled, is_wrong,
  read_number, spoiled_slots, stand_for, wrong_slots,
}
import ./refusal { Refusal }
import ./writing { Slot }

pub data Repaired {
  // A fresh share for each position.
  shares: List<List<u8>>,
  // The positions whose slots don't hold theirs: first the lost ones and then the others, each in
  // rising order. Rewrite them in this order.
  to_rewrite: List<Int>,
  // Whether the lost slots took every spare, so that a wrong remainder would have gone unnoticed.
  is_unchecked: Bool = false,
  // In rising order, the lost positions that look like shares of another scheme or version.
  foreign: List<Int> = [],
}

// The first number of a list that couldn't be decoded, counting from 0, and why.
pub data Undecodable { place: Int, damage: Damage }

pub Undecodable is Shown {
  fn text(self) -> Text { "number {@place} of the list can't be decoded: {@damage}" }
}

pub fn repair_shares(layout: Layout, slots: [Slot]) -> Repaired
    fails Refusal | Damage | Undecodable {
  // A list comes back if it's within repair's promise, which covers every list within reading's.
  claim every heading: Heading {
    every values: List<Integer> {
      if mend_to(layout, slots, heading, values) or stand_for(layout, slots, heading, values) {
        succeeds and are_shares_of(result.shares, layout, heading, values)
      }
    }
  }

  // No list comes back that would take more damage than promised to explain.
  claim if succeeds { explains(layout, slots, result.shares) }

  claim if succeeds {
    result.shares.size == slots.size
      and result.to_rewrite == lost_slots(layout, slots) + differing(layout, slots, result.shares)
  }

  claim if succeeds {
    result.is_unchecked == (lost_slots(layout, slots).size == layout.scheme.faults.spares())
  }

  // Until it starts to decode, it only fails for too many slots that are lost or outvoted.
  spec has_every_slot = slots.size == layout.scheme.moduli.size
  spec most_lost = layout.scheme.faults.missing + layout.scheme.faults.wrong
  claim (succeeds or fails Undecodable(_)) == any heading: Heading { wins(layout, slots, heading) }
  claim (fails Refusal(_)) == not has_every_slot
  claim (fails Damage.too_many_missing)
    == (has_every_slot and lost_slots(layout, slots).size > most_lost)

  proof reading_promises_no_more(layout, slots)
  faults = layout.scheme.faults
  part_count = layout.scheme.moduli.size
  if slots.size != part_count { fail Refusal.needs_slot_count(part_count) }

  sound = empty_spoiled(layout, slots)
  lost = find_empty(sound)
  proof emptying_finds_the_lost(layout, slots, sound)
  excess = max(lost.size - faults.missing, 0)
  if excess > faults.wrong { fail Damage.too_many_missing }

  // The vote and decoding hold each allowance apart, so under this scheme they'd refuse the excess
  // lost slots as too many missing. `traded` gives up a wrong part for each of those, and tolerates
  // missing ones with its spares. The moduli and the shares stay the same, so reading the sound
  // shares under it accepts just what repair promises.
  traded = layout.trade_wrong(excess)
  proof trading_keeps_the_count(layout, traded, slots, sound)
  verdict = hold_vote(traded, sound)
  proof reading.a_readable_heading_makes_sense(traded, sound, verdict.heading)
  shares = write_values(traded, verdict.heading, decode_all(traded, sound, verdict))

  // A share that's cut short as it's rewritten is one more lost slot. So the lost ones go first,
  // which makes room for that.
  others = find_differing(sound, shares)
  prove others == differing(layout, slots, shares)
  to_rewrite = lost + others
  foreign = lost.filter(index => slots[index] is some(held) and layout.is_foreign(held))
  Repaired { shares, to_rewrite, is_unchecked: lost.size == faults.spares(), foreign }
}

fn find_empty(slots: [Slot]) -> List<Int> {
  claim result == empty_slots(slots)

  var positions = List<Int>()
  for index, slot in slots {
    if slot is none { positions.push(index) }
  }

  positions
}

// Returns the positions whose slots hold something other than their share.
fn find_differing(slots: [Slot], shares: [List<u8>]) -> List<Int> {
  proved require slots.size == shares.size
  claim result == range_list(0, slots.size)
    .filter(index => slots[index] is some(held) and held != shares[index])

  var positions = List<Int>()
  for index, share in shares {
    if slots[index] is some(held) and held != share { positions.push(index) }
  }

  positions
}

// Returns the slots, with none for each share that a worker would be refused.
pub fn empty_spoiled(layout: Layout, slots: [Slot]) -> List<Slot> {
  proved require slots.size == layout.scheme.moduli.size
  claim are_emptied(result, layout, slots)

  List.filled_by(slots.size, index => {
    share = try slots[index]
    if layout.read_heading(index, share) is none { none } else { some(share) }
  })
}

// It keeps only the values, since an encoded number takes far more memory.
fn decode_all(layout: Layout, slots: [Slot], verdict: Verdict) -> List<Integer> fails Undecodable {
  proved require is_verdict(verdict, layout, slots)
  claim if succeeds { stand_for(layout, slots, verdict.heading, result) }
  claim every expected: List<Integer> {
    if stand_for(layout, slots, verdict.heading, expected) { succeeds and result == expected }
  }

  var values = List<Integer>()
  for place in 0..verdict.heading.count {
    invariant values.size == place
    invariant every done, value in values {
      verdict.heading.bounds.holds(value.value())
        and wrong_slots(layout, slots, verdict.heading, done, value.value()).size
          <= layout.scheme.faults.wrong
    }

    // Within the promise, each value so far is the exact one.
    invariant every expected: List<Integer> {
      if stand_for(layout, slots, verdict.heading, expected) { values == expected[..place] }
    }

    number = read_number(layout, slots, verdict, place)
    prove every expected: List<Integer> {
      if stand_for(layout, slots, verdict.heading, expected) {
        number.stands_for(expected[place].value())
      }
    } by {
      reading.reading_counts_every_fault(
        number,
        layout,
        slots,
        verdict.heading,
        place,
        expected[place].value(),
      )
    }

    decoded = number.decode() catch damage { fail Undecodable { place, damage } }
    prove every expected: List<Integer> {
      if stand_for(layout, slots, verdict.heading, expected) { decoded.value == expected[place] }
    } by {
      decoded.value.equals_by_value(expected[place])
    }

    proof reading.reading_counts_every_fault(
      number,
      layout,
      slots,
      verdict.heading,
      place,
      decoded.value.value(),
    )
    values.push(decoded.value)
  }

  values
}

fn write_values(layout: Layout, heading: Heading, values: [Integer]) -> List<List<u8>> {
  proved require layout.makes_sense(heading), values.size == heading.count
  claim are_shares_of(result, layout, heading, values)

  var shares = List<List<u8>>()
  for index, modulus in layout.scheme.moduli {
    invariant shares.size == index

    remainders = values.map(value => modular.reduce(value, modulus))
    prove remainders == remainders_of(values, modulus)
    shares.push(layout.write(index, heading.bounds, remainders))
  }

  shares
}
