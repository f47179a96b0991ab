// Why emptying the slots of spoiled shares loses no list. Nothing here is compiled.
part of repairing

// It only takes wrong parts away, so a list stays within the promise unless too many are missing.
proof fn emptying_loses_no_list(layout: Layout, slots: [Slot], emptied: [Slot]) {
  spec few_are_missing = empty_slots(emptied).size <= layout.scheme.faults.missing

  require are_emptied(emptied, layout, slots)

  claim every heading: Heading {
    if few_are_missing and is_readable(layout, slots, heading) {
      is_readable(layout, emptied, heading)
    }
  } by {
    emptying_spoils_no_more(layout, slots, emptied, heading, slots.size)
  }

  claim every heading: Heading {
    every values: List<Integer> {
      if few_are_missing and stand_for(layout, slots, heading, values) {
        stand_for(layout, emptied, heading, values)
      }
    }
  } by {
    emptying_keeps_the_promise(layout, slots, emptied, heading, values)
  }
}

proof fn emptying_keeps_the_promise(
  layout: Layout,
  slots: [Slot],
  emptied: [Slot],
  heading: Heading,
  values: [Integer],
) {
  require are_emptied(emptied, layout, slots), stand_for(layout, slots, heading, values)
  require empty_slots(emptied).size <= layout.scheme.faults.missing
  claim stand_for(layout, emptied, heading, values)

  emptying_spoils_no_more(layout, slots, emptied, heading, slots.size)
  prove every place, value in values {
    wrong_slots(layout, emptied, heading, place, value.value()).size
      <= wrong_slots(layout, slots, heading, place, value.value()).size
  } by {
    emptying_makes_no_more_wrong(layout, slots, emptied, heading, place, value.value(), slots.size)
  }
}

proof fn emptying_spoils_no_more(
  layout: Layout,
  slots: [Slot],
  emptied: [Slot],
  heading: Heading,
  end: Int,
) {
  require are_emptied(emptied, layout, slots), 0 <= end <= slots.size
  claim range_list(0, end).filter(index => is_spoiled(layout, emptied, heading, index)).size
    <= range_list(0, end).filter(index => is_spoiled(layout, slots, heading, index)).size

  if end > 0 {
    emptying_spoils_no_more(layout, slots, emptied, heading, end - 1)
  }
}

proof fn emptying_makes_no_more_wrong(
  layout: Layout,
  slots: [Slot],
  emptied: [Slot],
  heading: Heading,
  place: Int,
  x: Int,
  end: Int,
) {
  require are_emptied(emptied, layout, slots), 0 <= end <= slots.size
  claim range_list(0, end).filter(index => is_wrong(layout, emptied, heading, place, x, index)).size
    <= range_list(0, end).filter(index => is_wrong(layout, slots, heading, place, x, index)).size

  if end > 0 {
    emptying_makes_no_more_wrong(layout, slots, emptied, heading, place, x, end - 1)
  }
}
