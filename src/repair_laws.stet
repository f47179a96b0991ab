// The laws of repair that users rely on, beside the claims on `repair_shares`. Nothing here is
// compiled.
part repair_laws_proof

import big { Integer }
import ./encoded { Damage, Encoded }
import ./layout { Heading, Layout, a_cut_share_is_spoiled, a_share_reads_back }
import ./reading { stand_for }
import ./refusal { Refusal }
import ./repairing {
  Repaired, Undecodable, are_emptied, are_shares_of, differing, empty_spoiled, is_lost, is_outvoted,
  lost_slots, mend_to, misleading_slots, misleads, remainders_of, repair_shares,
}
import ./writing { Slot, can_write, column, heading_for, is_in_all, write_shares }

// Within the promise, repair gives byte for byte the shares that the undamaged list is written as.
// That's either reading's promise, or repair's wider one.
pub proof fn repair_restores_every_byte(
  layout: Layout,
  numbers: [Encoded],
  values: List<Integer>,
  slots: [Slot],
) {
  spec heading = heading_for(layout.scheme, numbers.map(number => number.bounds))

  require are_undamaged(numbers, layout, values)
  require stand_for(layout, slots, heading, values) or mend_to(layout, slots, heading, values)

  claim can_write(layout.scheme, numbers)
  claim if write_shares(layout, numbers) returns written {
    if repair_shares(layout, slots) returns repaired {
      repaired.shares.size == written.size and every index, share in repaired.shares {
        written[index] is some(original) and original == share
      }
    }
  }

  undamaged_columns(layout, numbers, values)
}

// Whether each number is of the layout's scheme, has bounds that hold its value, and has all of
// that value's remainders.
spec fn are_undamaged(numbers: [Encoded], layout: Layout, values: [Integer]) -> Bool {
  numbers.size == values.size and every place, number in numbers {
    number.scheme == layout.scheme
      and number.bounds.holds(values[place].value())
      and every index in 0..layout.scheme.moduli.size {
        number.is_right(index, values[place].value())
      }
  }
}

// Repair's promise covers whatever reading would promise if the lost slots were emptied.
pub proof fn repair_mends_what_reads_once_emptied(
  layout: Layout,
  slots: [Slot],
  sound: [Slot],
  heading: Heading,
  values: List<Integer>,
) {
  require are_emptied(sound, layout, slots), stand_for(layout, sound, heading, values)
  claim mend_to(layout, slots, heading, values)

  repairing.emptying_finds_the_lost(layout, slots, sound)
  repairing.trading_keeps_the_count(layout, layout, slots, sound)
}

// Emptying lost slots never changes repair's shares, its positions to rewrite, or its failure.
pub proof fn emptying_changes_nothing(layout: Layout, slots: [Slot], by_hand: [Slot]) {
  require by_hand.size == slots.size
  require every index, slot in by_hand {
    slot == slots[index] or (slot is none and is_lost(layout, slots, index))
  }

  claim if repair_shares(layout, slots) returns expected {
    repair_shares(layout, by_hand) returns repaired
      and repaired.shares == expected.shares
      and repaired.to_rewrite == expected.to_rewrite
  }

  claim if repair_shares(layout, slots) fails Refusal(expected) {
    repair_shares(layout, by_hand) fails Refusal(refusal) and refusal == expected
  }

  claim if repair_shares(layout, slots) fails Damage(expected) {
    repair_shares(layout, by_hand) fails Damage(damage) and damage == expected
  }

  claim if repair_shares(layout, slots) fails Undecodable(expected) {
    repair_shares(layout, by_hand) fails Undecodable(number) and number == expected
  }

  if slots.size == layout.scheme.moduli.size {
    prove empty_spoiled(layout, slots) == empty_spoiled(layout, by_hand)
  }
}

// A lost slot never holds its fresh share, so repair lists just the positions that don't.
pub proof fn just_the_differing_are_listed(layout: Layout, slots: [Slot]) {
  claim if repair_shares(layout, slots) returns repaired {
    every index, share in repaired.shares {
      repaired.to_rewrite.has(index) == (slots[index] != share)
    }
  }

  if repair_shares(layout, slots) returns repaired {
    prove every heading: Heading {
      every values: List<Integer> {
        if mend_to(layout, slots, heading, values)
            and are_shares_of(repaired.shares, layout, heading, values) {
          every index, share in repaired.shares { layout.has_heading(share, index, heading) }
        }
      }
    } by {
      fresh_shares_read_back(layout, slots, repaired.shares, heading, values)
    }
  }
}

// If a part may be missing, the listed rewriting can stop anywhere, and repair gives the same
// shares.
pub proof fn rewriting_can_stop_anywhere(
  layout: Layout,
  slots: [Slot],
  stopped: [Slot],
  done: Int,
) {
  require layout.scheme.faults.missing > 0
  claim if repair_shares(layout, slots) returns repaired {
    if is_partway(stopped, slots, repaired, done) {
      repair_shares(layout, stopped) returns again and again.shares == repaired.shares
    }
  }

  if repair_shares(layout, slots) returns repaired {
    prove every heading: Heading {
      every values: List<Integer> {
        if is_partway(stopped, slots, repaired, done)
            and mend_to(layout, slots, heading, values)
            and are_shares_of(repaired.shares, layout, heading, values) {
          mend_to(layout, stopped, heading, values)
        }
      }
    } by {
      stopping_keeps_the_promise(layout, slots, stopped, repaired, done, heading, values)
    }
  }
}

// Whether `stopped` is the slots after the first `done` listed positions were rewritten. The next
// one's slot may be as it was, or empty, or hold any number of its fresh share's first bytes.
spec fn is_partway(stopped: [Slot], slots: [Slot], repaired: Repaired, done: Int) -> Bool {
  0 <= done <= repaired.to_rewrite.size
    and stopped.size == slots.size
    and repaired.shares.size == slots.size
    and every index, slot in stopped {
      share = repaired.shares[index]
      if repaired.to_rewrite[..done].has(index) {
        slot == share
      } else if repaired.to_rewrite.get(done) == index {
        slot == slots[index]
          or slot is none
          or (slot is some(cut) and cut.size <= share.size and cut == share[..cut.size])
      } else {
        slot == slots[index]
      }
    }
}
