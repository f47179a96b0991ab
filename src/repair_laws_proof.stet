// The lemmas behind the laws of repair. Nothing here is compiled.
part of repair_laws

proof fn undamaged_columns(layout: Layout, numbers: [Encoded], values: [Integer]) {
  require are_undamaged(numbers, layout, values)
  claim every index, modulus in layout.scheme.moduli {
    is_in_all(numbers, index) and column(numbers, index) == remainders_of(values, modulus)
  }
}

proof fn stopping_keeps_the_promise(
  layout: Layout,
  slots: [Slot],
  stopped: [Slot],
  repaired: Repaired,
  done: Int,
  heading: Heading,
  values: [Integer],
) {
  require mend_to(layout, slots, heading, values), layout.scheme.faults.missing > 0
  require are_shares_of(repaired.shares, layout, heading, values)
  require repaired.to_rewrite
    == lost_slots(layout, slots) + differing(layout, slots, repaired.shares)
  require is_partway(stopped, slots, repaired, done)
  claim mend_to(layout, stopped, heading, values)

  lost = lost_slots(layout, slots)
  current = repaired.to_rewrite.get(done) else -1
  fresh_shares_read_back(layout, slots, repaired.shares, heading, values)
  prove every index, slot in stopped {
    slot == slots[index]
      or slot == repaired.shares[index]
      or (index == current and is_lost(layout, stopped, index))
  } by {
    if slot is some(cut)
        and cut.size < repaired.shares[index].size
        and cut == repaired.shares[index][..cut.size] {
      a_cut_share_is_spoiled(layout, repaired.shares[index], index, heading, cut)
    }
  }

  // This is where the order matters: either the current slot was lost already, or no other is now.
  if done < lost.size {
    prove is_lost(layout, slots, current)
    no_more_pass(
      slots.size,
      index => is_lost(layout, slots, index),
      index => is_lost(layout, stopped, index),
    )
  } else {
    prove every index in 0..slots.size {
      if is_lost(layout, slots, index) { repaired.to_rewrite[..done].has(index) }
    } by {
      prove lost.has(index)
    }

    just_one_is_lost(layout, stopped, current, slots.size)
  }

  no_more_pass(
    slots.size,
    index => is_outvoted(layout, slots, heading, index),
    index => is_outvoted(layout, stopped, heading, index),
  )
  prove every place, value in values {
    misleading_slots(layout, stopped, heading, place, value.value()).size
      <= misleading_slots(layout, slots, heading, place, value.value()).size
  } by {
    no_more_pass(
      slots.size,
      index => misleads(layout, slots, heading, place, value.value(), index),
      index => misleads(layout, stopped, heading, place, value.value(), index),
    )
  }
}

proof fn no_more_pass(end: Int, before: fn(Int) -> Bool, after: fn(Int) -> Bool) {
  require end >= 0, every index in 0..end { before(index) or not after(index) }
  claim range_list(0, end).filter(after).size <= range_list(0, end).filter(before).size

  if end > 0 { no_more_pass(end - 1, before, after) }
}

proof fn just_one_is_lost(layout: Layout, slots: [Slot], one: Int, end: Int) {
  require end >= 0, every index in 0..end { index == one or not is_lost(layout, slots, index) }
  claim range_list(0, end).filter(index => is_lost(layout, slots, index)).size <= Int(one < end)

  if end > 0 { just_one_is_lost(layout, slots, one, end - 1) }
}

proof fn fresh_shares_read_back(
  layout: Layout,
  slots: [Slot],
  shares: [List<u8>],
  heading: Heading,
  values: [Integer],
) {
  require mend_to(layout, slots, heading, values), are_shares_of(shares, layout, heading, values)
  claim every index, share in shares {
    layout.has_heading(share, index, heading) and every place, value in values {
      layout.held(share, index, place) == value.value().floor_mod(layout.scheme.moduli[index])
    }
  } by {
    repairing.no_slot_gives_a_senseless_heading(layout, slots, heading, slots.size)
    a_share_reads_back(
      layout,
      share,
      index,
      heading,
      remainders_of(values, layout.scheme.moduli[index]),
    )
  }
}
