// The rules that make a repair safe to follow. Nothing here is compiled.
import big { Integer }
import ./encoded { Damage }
import ./layout { Heading, Layout, a_share_reads_back }
import ./refusal { Refusal }
import ./repairing {
  Undecodable, are_shares_of, empty_spoiled, explains, is_lost, mend_to, remainders_of,
  repair_shares,
}
import ./writing { Slot }

// Emptying lost slots never changes repair's shares, its positions to rewrite, or its failure.
pub proof fn emptying_changes_nothing(layout: Layout, slots: [Slot], by_hand: [Slot]) {
  require by_hand.size == slots.size
  require every index, slot in by_hand {
    slot == slots[index] or (slot is none and is_lost(layout, slots, index))
  }

  claim if repair_shares(layout, slots) returns expected {
    repair_shares(layout, by_hand) returns repaired
      and repaired.shares == expected.shares
      and repaired.to_rewrite == expected.to_rewrite
  }

  claim if repair_shares(layout, slots) fails Refusal(expected) {
    repair_shares(layout, by_hand) fails Refusal(refusal) and refusal == expected
  }

  claim if repair_shares(layout, slots) fails Damage(expected) {
    repair_shares(layout, by_hand) fails Damage(damage) and damage == expected
  }

  claim if repair_shares(layout, slots) fails Undecodable(expected) {
    repair_shares(layout, by_hand) fails Undecodable(number) and number == expected
  }

  if slots.size == layout.scheme.moduli.size {
    prove empty_spoiled(layout, slots) == empty_spoiled(layout, by_hand)
  }
}

// A lost slot never holds its fresh share, so repair lists just the positions that don't.
pub proof fn just_the_differing_are_listed(layout: Layout, slots: [Slot]) {
  claim if repair_shares(layout, slots) returns repaired {
    every index, share in repaired.shares {
      repaired.to_rewrite.has(index) == (slots[index] != share)
    }
  }

  if repair_shares(layout, slots) returns repaired {
    prove every heading: Heading {
      every values: List<Integer> {
        if mend_to(layout, slots, heading, values)
            and are_shares_of(repaired.shares, layout, heading, values) {
          every index, share in repaired.shares { layout.has_heading(share, index, heading) }
        }
      }
    } by {
      fresh_shares_read_back(layout, slots, repaired.shares, heading, values)
    }
  }
}

proof fn fresh_shares_read_back(
  layout: Layout,
  slots: [Slot],
  shares: [List<u8>],
  heading: Heading,
  values: [Integer],
) {
  require mend_to(layout, slots, heading, values), are_shares_of(shares, layout, heading, values)
  claim every index, share in shares {
    layout.has_heading(share, index, heading) and every place, value in values {
      layout.held(share, index, place) == value.value().floor_mod(layout.scheme.moduli[index])
    }
  } by {
    repairing.a_winner_makes_sense(layout, slots, heading, slots.size)
    a_share_reads_back(
      layout,
      share,
      index,
      heading,
      remainders_of(values, layout.scheme.moduli[index]),
    )
  }
}
