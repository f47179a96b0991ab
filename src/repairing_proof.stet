// Why repair's way of counting faults keeps its promise. Nothing here is compiled.
part of repairing

proof fn emptying_finds_the_lost(layout: Layout, slots: [Slot], sound: [Slot]) {
  require are_emptied(sound, layout, slots)
  claim every index, slot in sound { (slot is none) == is_lost(layout, slots, index) }
  claim empty_slots(sound) == lost_slots(layout, slots)
}

// Reading the sound shares under the traded scheme counts faults just as repair promises to.
proof fn trading_keeps_the_count(layout: Layout, traded: Layout, slots: [Slot], sound: [Slot]) {
  require are_emptied(sound, layout, slots), layout.has_same_shares(traded)
  require lost_slots(layout, slots).size <= traded.scheme.faults.missing
  require traded.scheme.faults.wrong == wrong_still_allowed(layout, slots)

  claim every heading: Heading {
    is_readable(traded, sound, heading) == wins(layout, slots, heading)
  } by {
    the_same_are_outvoted(layout, traded, slots, sound, heading)
  }

  claim every heading: Heading {
    every values: List<Integer> {
      stand_for(traded, sound, heading, values) == mend_to(layout, slots, heading, values)
    }
  } by {
    prove every place, value in values {
      wrong_slots(traded, sound, heading, place, value.value())
        == misleading_slots(layout, slots, heading, place, value.value())
    } by {
      the_same_mislead(layout, traded, slots, sound, heading, place, value.value())
    }
  }

  emptying_finds_the_lost(layout, slots, sound)
}

proof fn the_same_are_outvoted(
  layout: Layout,
  traded: Layout,
  slots: [Slot],
  sound: [Slot],
  heading: Heading,
) {
  require are_emptied(sound, layout, slots), layout.has_same_shares(traded)
  claim spoiled_slots(traded, sound, heading) == outvoted_slots(layout, slots, heading)

  prove every index in 0..slots.size {
    is_spoiled(traded, sound, heading, index) == is_outvoted(layout, slots, heading, index)
  }
}

proof fn the_same_mislead(
  layout: Layout,
  traded: Layout,
  slots: [Slot],
  sound: [Slot],
  heading: Heading,
  place: Int,
  x: Int,
) {
  require are_emptied(sound, layout, slots), layout.has_same_shares(traded)
  claim wrong_slots(traded, sound, heading, place, x)
    == misleading_slots(layout, slots, heading, place, x)

  prove every index in 0..slots.size {
    is_wrong(traded, sound, heading, place, x, index)
      == misleads(layout, slots, heading, place, x, index)
  }
}

// Reading counts each lost slot as missing or as wrong, so repair mends whatever it promises.
proof fn reading_promises_no_more(layout: Layout, slots: [Slot]) {
  claim every heading: Heading {
    every values: List<Integer> {
      if stand_for(layout, slots, heading, values) { mend_to(layout, slots, heading, values) }
    }
  } by {
    outvoted_are_spoiled(layout, slots, heading, slots.size)
    prove every place, value in values {
      misleading_slots(layout, slots, heading, place, value.value()).size
        <= wrong_still_allowed(layout, slots)
    } by {
      misleading_are_wrong(layout, slots, heading, place, value.value(), slots.size)
    }
  }
}

// It also mends whatever reading would promise if the lost slots were emptied.
pub proof fn reading_the_sound_promises_no_more(
  layout: Layout,
  slots: [Slot],
  sound: [Slot],
  heading: Heading,
  values: List<Integer>,
) {
  require are_emptied(sound, layout, slots), stand_for(layout, sound, heading, values)
  claim mend_to(layout, slots, heading, values)

  emptying_finds_the_lost(layout, slots, sound)
  trading_keeps_the_count(layout, layout, slots, sound)
}

proof fn outvoted_are_spoiled(layout: Layout, slots: [Slot], heading: Heading, end: Int) {
  require 0 <= end <= slots.size

  spec positions = range_list(0, end)
  spec empty = positions.filter(index => is_empty(slots, index)).size
  spec lost = positions.filter(index => is_lost(layout, slots, index)).size
  spec outvoted = positions.filter(index => is_outvoted(layout, slots, heading, index)).size
  spec spoiled = positions.filter(index => is_spoiled(layout, slots, heading, index)).size
  claim empty <= lost and lost + outvoted == empty + spoiled

  if end > 0 { outvoted_are_spoiled(layout, slots, heading, end - 1) }
}

proof fn misleading_are_wrong(
  layout: Layout,
  slots: [Slot],
  heading: Heading,
  place: Int,
  x: Int,
  end: Int,
) {
  require 0 <= end <= slots.size, slots.size == layout.scheme.moduli.size

  spec positions = range_list(0, end)
  spec empty = positions.filter(index => is_empty(slots, index)).size
  spec lost = positions.filter(index => is_lost(layout, slots, index)).size
  spec misleading =
    positions.filter(index => misleads(layout, slots, heading, place, x, index)).size
  spec wrong = positions.filter(index => is_wrong(layout, slots, heading, place, x, index)).size
  claim empty <= lost and lost + misleading == empty + wrong

  if end > 0 {
    misleading_are_wrong(layout, slots, heading, place, x, end - 1)
  }
}

// Too few slots are lost or outvoted to cover them all, so some share gives the winning heading.
pub proof fn a_winner_makes_sense(layout: Layout, slots: [Slot], heading: Heading, end: Int) {
  require 0 <= end <= slots.size

  spec positions = range_list(0, end)
  spec lost = positions.filter(index => is_lost(layout, slots, index)).size
  spec outvoted = positions.filter(index => is_outvoted(layout, slots, heading, index)).size
  claim layout.makes_sense(heading) or lost + outvoted == end

  if end > 0 { a_winner_makes_sense(layout, slots, heading, end - 1) }
}
