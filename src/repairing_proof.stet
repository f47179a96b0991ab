// What repair promises, and why its way of counting faults keeps that. Nothing here is compiled.
part of repairing

// Whether `emptied` has each share that's sound on its own, and nothing in any other slot.
pub spec fn are_emptied(emptied: [Slot], layout: Layout, slots: [Slot]) -> Bool {
  emptied.size == slots.size and every index, slot in emptied {
    if any heading: Heading { gives(layout, slots, heading, index) } {
      slot == slots[index]
    } else {
      slot is none
    }
  }
}

// Whether the slot is empty, or holds a share that's spoiled on its own.
pub spec fn is_lost(layout: Layout, slots: [Slot], index: Int) -> Bool {
  not any heading: Heading { gives(layout, slots, heading, index) }
}

pub spec fn lost_slots(layout: Layout, slots: [Slot]) -> [Int] {
  range_list(0, slots.size).filter(index => is_lost(layout, slots, index))
}

// Lost slots use the allowance for missing parts first, and then the one for wrong parts. This is
// what's left of that, and is negative if they're more than both.
pub spec fn wrong_still_allowed(layout: Layout, slots: [Slot]) -> Int {
  faults = layout.scheme.faults
  faults.wrong - max(lost_slots(layout, slots).size - faults.missing, 0)
}

pub spec fn is_outvoted(layout: Layout, slots: [Slot], heading: Heading, index: Int) -> Bool {
  not is_lost(layout, slots, index) and is_spoiled(layout, slots, heading, index)
}

pub spec fn outvoted_slots(layout: Layout, slots: [Slot], heading: Heading) -> [Int] {
  range_list(0, slots.size).filter(index => is_outvoted(layout, slots, heading, index))
}

// Whether the share is outvoted, or is sound but doesn't hold the remainder of `x` at `place`.
pub spec fn misleads(
  layout: Layout,
  slots: [Slot],
  heading: Heading,
  place: Int,
  x: Int,
  index: Int,
) -> Bool {
  not is_lost(layout, slots, index) and is_wrong(layout, slots, heading, place, x, index)
}

pub spec fn misleading_slots(
  layout: Layout,
  slots: [Slot],
  heading: Heading,
  place: Int,
  x: Int,
) -> [Int] {
  range_list(0, slots.size).filter(index => misleads(layout, slots, heading, place, x, index))
}

// Whether the slots are those of a list with this heading, with few enough lost or outvoted.
pub spec fn wins(layout: Layout, slots: [Slot], heading: Heading) -> Bool {
  slots.size == layout.scheme.moduli.size
    and outvoted_slots(layout, slots, heading).size <= wrong_still_allowed(layout, slots)
}

// Whether the slots are those of a list of these values, within repair's promise.
pub spec fn mend_to(layout: Layout, slots: [Slot], heading: Heading, values: [Integer]) -> Bool {
  wins(layout, slots, heading) and values.size == heading.count and every place, value in values {
    heading.bounds.holds(value.value())
      and misleading_slots(layout, slots, heading, place, value.value()).size
        <= wrong_still_allowed(layout, slots)
  }
}

// Whether the shares are those of a list that could come to these slots by the promised faults.
pub spec fn explains(layout: Layout, slots: [Slot], shares: [List<u8>]) -> Bool {
  any heading: Heading {
    any values: List<Integer> {
      mend_to(layout, slots, heading, values) and are_shares_of(shares, layout, heading, values)
    }
  }
}

// Whether these are all the shares of an undamaged list of these values.
pub spec fn are_shares_of(
  shares: [List<u8>],
  layout: Layout,
  heading: Heading,
  values: [Integer],
) -> Bool {
  shares.size == layout.scheme.moduli.size and every index, share in shares {
    layout.is_share_of(share, index, heading, remainders_of(values, layout.scheme.moduli[index]))
  }
}

pub spec fn remainders_of(values: [Integer], modulus: Modulus) -> [Int] {
  values.map(value => value.value().floor_mod(modulus))
}

// The positions whose slots aren't lost, but hold another share than theirs.
pub spec fn differing(layout: Layout, slots: [Slot], shares: [List<u8>]) -> [Int] {
  require slots.size == shares.size

  range_list(0, slots.size)
    .filter(index => not is_lost(layout, slots, index) and slots[index] != shares[index])
}

pub proof fn emptying_finds_the_lost(layout: Layout, slots: [Slot], sound: [Slot]) {
  require are_emptied(sound, layout, slots)
  claim every index, slot in sound { (slot is none) == is_lost(layout, slots, index) }
  claim empty_slots(sound) == lost_slots(layout, slots)
}

// Reading the sound shares under the traded scheme counts faults just as repair promises to.
pub proof fn trading_keeps_the_count(layout: Layout, traded: Layout, slots: [Slot], sound: [Slot]) {
  require are_emptied(sound, layout, slots), layout.has_same_shares(traded)
  require lost_slots(layout, slots).size <= traded.scheme.faults.missing
  require traded.scheme.faults.wrong == wrong_still_allowed(layout, slots)

  claim every heading: Heading {
    is_readable(traded, sound, heading) == wins(layout, slots, heading)
  } by {
    the_same_are_outvoted(layout, traded, slots, sound, heading)
  }

  claim every heading: Heading {
    every values: List<Integer> {
      stand_for(traded, sound, heading, values) == mend_to(layout, slots, heading, values)
    }
  } by {
    prove every place, value in values {
      wrong_slots(traded, sound, heading, place, value.value())
        == misleading_slots(layout, slots, heading, place, value.value())
    } by {
      the_same_mislead(layout, traded, slots, sound, heading, place, value.value())
    }
  }

  // The slots that reading finds empty are the lost ones, and `traded` allows that many.
  emptying_finds_the_lost(layout, slots, sound)
}

proof fn the_same_are_outvoted(
  layout: Layout,
  traded: Layout,
  slots: [Slot],
  sound: [Slot],
  heading: Heading,
) {
  require are_emptied(sound, layout, slots), layout.has_same_shares(traded)
  claim spoiled_slots(traded, sound, heading) == outvoted_slots(layout, slots, heading)

  prove every index in 0..slots.size {
    is_spoiled(traded, sound, heading, index) == is_outvoted(layout, slots, heading, index)
  }
}

proof fn the_same_mislead(
  layout: Layout,
  traded: Layout,
  slots: [Slot],
  sound: [Slot],
  heading: Heading,
  place: Int,
  x: Int,
) {
  require are_emptied(sound, layout, slots), layout.has_same_shares(traded)
  claim wrong_slots(traded, sound, heading, place, x)
    == misleading_slots(layout, slots, heading, place, x)

  prove every index in 0..slots.size {
    is_wrong(traded, sound, heading, place, x, index)
      == misleads(layout, slots, heading, place, x, index)
  }
}

// Reading counts each lost slot as missing or as wrong, so repair mends whatever it promises.
proof fn reading_promises_no_more(layout: Layout, slots: [Slot]) {
  claim every heading: Heading {
    every values: List<Integer> {
      if stand_for(layout, slots, heading, values) { mend_to(layout, slots, heading, values) }
    }
  } by {
    fault_counts_agree(
      layout,
      slots,
      slots.size,
      index => is_spoiled(layout, slots, heading, index),
    )
    prove outvoted_slots(layout, slots, heading).size <= wrong_still_allowed(layout, slots)
    prove every place, value in values {
      misleading_slots(layout, slots, heading, place, value.value()).size
        <= wrong_still_allowed(layout, slots)
    } by {
      fault_counts_agree(
        layout,
        slots,
        slots.size,
        index => is_wrong(layout, slots, heading, place, value.value(), index),
      )
    }
  }
}

// Reading counts a share that's spoiled on its own as bad, and repair counts it as lost. So with
// the empty slots, both find the same number of faults among the first `end`.
proof fn fault_counts_agree(layout: Layout, slots: [Slot], end: Int, is_bad: fn(Int) -> Bool) {
  require 0 <= end <= slots.size
  require every index in 0..end {
    if is_lost(layout, slots, index) { is_bad(index) != is_empty(slots, index) }
  }

  spec positions = range_list(0, end)
  spec empty = positions.filter(index => is_empty(slots, index)).size
  spec bad = positions.filter(is_bad).size
  spec lost = positions.filter(index => is_lost(layout, slots, index)).size
  spec other_bad =
    positions.filter(index => not is_lost(layout, slots, index) and is_bad(index)).size
  claim empty <= lost
  claim lost + other_bad == empty + bad

  if end > 0 { fault_counts_agree(layout, slots, end - 1, is_bad) }
}

// A heading that makes no sense leaves every slot lost or outvoted, which is too many for it to
// win.
pub proof fn no_slot_gives_a_senseless_heading(
  layout: Layout,
  slots: [Slot],
  heading: Heading,
  end: Int,
) {
  require 0 <= end <= slots.size

  spec positions = range_list(0, end)
  spec lost = positions.filter(index => is_lost(layout, slots, index)).size
  spec outvoted = positions.filter(index => is_outvoted(layout, slots, heading, index)).size
  claim layout.makes_sense(heading) or lost + outvoted == end

  if end > 0 {
    no_slot_gives_a_senseless_heading(layout, slots, heading, end - 1)
  }
}
