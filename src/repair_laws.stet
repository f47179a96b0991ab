// The rules that make a repair safe to follow. Nothing here is compiled.
import big { Integer }
import ./encoded { Damage }
import ./layout { Heading, Layout, a_cut_share_is_spoiled, a_share_reads_back }
import ./refusal { Refusal }
import ./repairing {
  Repaired, Undecodable, are_shares_of, differing, empty_spoiled, is_lost, is_outvoted, lost_slots,
  mend_to, misleading_slots, misleads, remainders_of, repair_shares,
}
import ./writing { Slot }

// Emptying lost slots never changes repair's shares, its positions to rewrite, or its failure.
pub proof fn emptying_changes_nothing(layout: Layout, slots: [Slot], by_hand: [Slot]) {
  require by_hand.size == slots.size
  require every index, slot in by_hand {
    slot == slots[index] or (slot is none and is_lost(layout, slots, index))
  }

  claim if repair_shares(layout, slots) returns expected {
    repair_shares(layout, by_hand) returns repaired
      and repaired.shares == expected.shares
      and repaired.to_rewrite == expected.to_rewrite
  }

  claim if repair_shares(layout, slots) fails Refusal(expected) {
    repair_shares(layout, by_hand) fails Refusal(refusal) and refusal == expected
  }

  claim if repair_shares(layout, slots) fails Damage(expected) {
    repair_shares(layout, by_hand) fails Damage(damage) and damage == expected
  }

  claim if repair_shares(layout, slots) fails Undecodable(expected) {
    repair_shares(layout, by_hand) fails Undecodable(number) and number == expected
  }

  if slots.size == layout.scheme.moduli.size {
    prove empty_spoiled(layout, slots) == empty_spoiled(layout, by_hand)
  }
}

// A lost slot never holds its fresh share, so repair lists just the positions that don't.
pub proof fn just_the_differing_are_listed(layout: Layout, slots: [Slot]) {
  claim if repair_shares(layout, slots) returns repaired {
    every index, share in repaired.shares {
      repaired.to_rewrite.has(index) == (slots[index] != share)
    }
  }

  if repair_shares(layout, slots) returns repaired {
    prove every heading: Heading {
      every values: List<Integer> {
        if mend_to(layout, slots, heading, values)
            and are_shares_of(repaired.shares, layout, heading, values) {
          every index, share in repaired.shares { layout.has_heading(share, index, heading) }
        }
      }
    } by {
      fresh_shares_read_back(layout, slots, repaired.shares, heading, values)
    }
  }
}

// If a part may be missing, the listed rewriting can stop anywhere, and repair gives the same
// shares.
pub proof fn rewriting_can_stop_anywhere(
  layout: Layout,
  slots: [Slot],
  stopped: [Slot],
  done: Int,
) {
  require layout.scheme.faults.missing > 0
  claim if repair_shares(layout, slots) returns repaired {
    if is_partway(stopped, slots, repaired, done) {
      repair_shares(layout, stopped) returns again and again.shares == repaired.shares
    }
  }

  if repair_shares(layout, slots) returns repaired {
    prove every heading: Heading {
      every values: List<Integer> {
        if is_partway(stopped, slots, repaired, done)
            and mend_to(layout, slots, heading, values)
            and are_shares_of(repaired.shares, layout, heading, values) {
          mend_to(layout, stopped, heading, values)
        }
      }
    } by {
      stopping_keeps_the_promise(layout, slots, stopped, repaired, done, heading, values)
    }
  }
}

// Whether `stopped` is the slots after the first `done` listed positions were rewritten. The next
// one's slot may be as it was, or empty, or hold any number of its fresh share's first bytes.
spec fn is_partway(stopped: [Slot], slots: [Slot], repaired: Repaired, done: Int) -> Bool {
  0 <= done <= repaired.to_rewrite.size
    and stopped.size == slots.size
    and repaired.shares.size == slots.size
    and every index, slot in stopped {
      share = repaired.shares[index]
      if repaired.to_rewrite[..done].has(index) {
        slot == share
      } else if repaired.to_rewrite.get(done) == index {
        slot == slots[index]
          or slot is none
          or (slot is some(cut) and cut.size <= share.size and cut == share[..cut.size])
      } else {
        slot == slots[index]
      }
    }
}

proof fn stopping_keeps_the_promise(
  layout: Layout,
  slots: [Slot],
  stopped: [Slot],
  repaired: Repaired,
  done: Int,
  heading: Heading,
  values: [Integer],
) {
  require mend_to(layout, slots, heading, values), layout.scheme.faults.missing > 0
  require are_shares_of(repaired.shares, layout, heading, values)
  require repaired.to_rewrite
    == lost_slots(layout, slots) + differing(layout, slots, repaired.shares)
  require is_partway(stopped, slots, repaired, done)
  claim mend_to(layout, stopped, heading, values)

  lost = lost_slots(layout, slots)
  current = repaired.to_rewrite.get(done) else -1
  fresh_shares_read_back(layout, slots, repaired.shares, heading, values)
  prove every index, slot in stopped {
    slot == slots[index]
      or slot == repaired.shares[index]
      or (index == current and is_lost(layout, stopped, index))
  } by {
    if slot is some(cut)
        and cut.size < repaired.shares[index].size
        and cut == repaired.shares[index][..cut.size] {
      a_cut_share_is_spoiled(layout, repaired.shares[index], index, heading, cut)
    }
  }

  // This is where the order matters: either the current slot was lost already, or no other is now.
  if done < lost.size {
    prove is_lost(layout, slots, current)
    no_more_pass(
      slots.size,
      index => is_lost(layout, slots, index),
      index => is_lost(layout, stopped, index),
    )
  } else {
    prove every index in 0..slots.size {
      if is_lost(layout, slots, index) { repaired.to_rewrite[..done].has(index) }
    } by {
      prove lost.has(index)
    }

    just_one_is_lost(layout, stopped, current, slots.size)
  }

  no_more_pass(
    slots.size,
    index => is_outvoted(layout, slots, heading, index),
    index => is_outvoted(layout, stopped, heading, index),
  )
  prove every place, value in values {
    misleading_slots(layout, stopped, heading, place, value.value()).size
      <= misleading_slots(layout, slots, heading, place, value.value()).size
  } by {
    no_more_pass(
      slots.size,
      index => misleads(layout, slots, heading, place, value.value(), index),
      index => misleads(layout, stopped, heading, place, value.value(), index),
    )
  }
}

proof fn no_more_pass(end: Int, before: fn(Int) -> Bool, after: fn(Int) -> Bool) {
  require end >= 0, every index in 0..end { before(index) or not after(index) }
  claim range_list(0, end).filter(after).size <= range_list(0, end).filter(before).size

  if end > 0 { no_more_pass(end - 1, before, after) }
}

proof fn just_one_is_lost(layout: Layout, slots: [Slot], one: Int, end: Int) {
  require end >= 0, every index in 0..end { index == one or not is_lost(layout, slots, index) }
  claim range_list(0, end).filter(index => is_lost(layout, slots, index)).size <= Int(one < end)

  if end > 0 { just_one_is_lost(layout, slots, one, end - 1) }
}

proof fn fresh_shares_read_back(
  layout: Layout,
  slots: [Slot],
  shares: [List<u8>],
  heading: Heading,
  values: [Integer],
) {
  require mend_to(layout, slots, heading, values), are_shares_of(shares, layout, heading, values)
  claim every index, share in shares {
    layout.has_heading(share, index, heading) and every place, value in values {
      layout.held(share, index, place) == value.value().floor_mod(layout.scheme.moduli[index])
    }
  } by {
    repairing.no_slot_gives_a_senseless_heading(layout, slots, heading, slots.size)
    a_share_reads_back(
      layout,
      share,
      index,
      heading,
      remainders_of(values, layout.scheme.moduli[index]),
    )
  }
}
