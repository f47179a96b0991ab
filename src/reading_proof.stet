// What reading gives, and why the vote finds the list's heading. Nothing here is compiled.
part of reading

pub spec fn is_empty(slots: [Slot], index: Int) -> Bool { slots.get(index) is some(none) }

// Whether the slot has a share for its position, with this heading and the size that it implies.
pub spec fn gives(layout: Layout, slots: [Slot], heading: Heading, index: Int) -> Bool {
  slots.get(index) is some(some(share)) and layout.has_heading(share, index, heading)
}

pub spec fn is_spoiled(layout: Layout, slots: [Slot], heading: Heading, index: Int) -> Bool {
  not is_empty(slots, index) and not gives(layout, slots, heading, index)
}

pub spec fn empty_slots(slots: [Slot]) -> [Int] {
  range_list(0, slots.size).filter(index => is_empty(slots, index))
}

pub spec fn spoiled_slots(layout: Layout, slots: [Slot], heading: Heading) -> [Int] {
  range_list(0, slots.size).filter(index => is_spoiled(layout, slots, heading, index))
}

// Whether the slots are those of a list with this heading, with few enough empty or spoiled.
pub spec fn is_readable(layout: Layout, slots: [Slot], heading: Heading) -> Bool {
  slots.size == layout.scheme.moduli.size
    and empty_slots(slots).size <= layout.scheme.faults.missing
    and spoiled_slots(layout, slots, heading).size <= layout.scheme.faults.wrong
}

pub spec fn is_verdict(verdict: Verdict, layout: Layout, slots: [Slot]) -> Bool {
  is_readable(layout, slots, verdict.heading)
    and verdict.spoiled == spoiled_slots(layout, slots, verdict.heading)
}

// Whether `number` has the list's bounds, and what each slot holds at `place`. That's nothing for
// an empty slot, and a disputed 0 for a spoiled share.
pub spec fn is_read_from(
  number: Encoded,
  layout: Layout,
  slots: [Slot],
  heading: Heading,
  place: Int,
) -> Bool {
  number.scheme == layout.scheme
    and number.bounds == heading.bounds
    and number.remainders.size == slots.size
    and every index, slot in slots {
      spoiled = is_spoiled(layout, slots, heading, index)
      number.is_disputed_at(index) == spoiled and match slot {
        none => number.remainders[index] is none
        some(share) => number.remainders[index] is some(remainder)
          and remainder == if spoiled { 0 } else { layout.held(share, index, place) }
      }
    }
}

// The positions whose shares are spoiled, or don't hold the remainder of `x` at `place`.
pub spec fn wrong_slots(
  layout: Layout,
  slots: [Slot],
  heading: Heading,
  place: Int,
  x: Int,
) -> [Int] {
  range_list(0, slots.size).filter(index => is_wrong(layout, slots, heading, place, x, index))
}

pub spec fn is_wrong(
  layout: Layout,
  slots: [Slot],
  heading: Heading,
  place: Int,
  x: Int,
  index: Int,
) -> Bool {
  slots.get(index) is some(some(share))
    and layout.scheme.moduli.get(index) is some(modulus)
    and (not layout.has_heading(share, index, heading)
      or layout.held(share, index, place) != x.floor_mod(modulus))
}

// Whether the slots are those of a list of these values, with each number's faults within the
// promise.
pub spec fn stand_for(layout: Layout, slots: [Slot], heading: Heading, values: [Integer]) -> Bool {
  is_readable(layout, slots, heading)
    and values.size == heading.count
    and every place, value in values {
      heading.bounds.holds(value.value())
        and wrong_slots(layout, slots, heading, place, value.value()).size
          <= layout.scheme.faults.wrong
    }
}

// Whichever number decoding tries, the faults that it counts are those of the slots.
pub proof fn reading_counts_every_fault(
  number: Encoded,
  layout: Layout,
  slots: [Slot],
  heading: Heading,
  place: Int,
  x: Int,
) {
  require is_read_from(number, layout, slots, heading, place)
  claim number.missing_parts() == empty_slots(slots)
  claim number.wrong_parts(x) == wrong_slots(layout, slots, heading, place, x)

  prove every index in 0..slots.size {
    number.is_wrong(index, x) == is_wrong(layout, slots, heading, place, x, index)
  }
}

proof fn empty_slots_are_counted(slots: [Slot], end: Int) {
  require 0 <= end <= slots.size
  claim slots[..end].count(slot => slot is none)
    == range_list(0, end).filter(index => is_empty(slots, index)).size

  if end > 0 { empty_slots_are_counted(slots, end - 1) }
}

// There are too few faults to cover every slot, even counting those of two headings.
pub proof fn winners_share_a_slot(layout: Layout, slots: [Slot], a: Heading, b: Heading) {
  require is_readable(layout, slots, a), is_readable(layout, slots, b)
  claim any index in 0..slots.size {
    gives(layout, slots, a, index) and gives(layout, slots, b, index)
  }

  faults_cover_the_rest(layout, slots, a, b, slots.size)
}

proof fn faults_cover_the_rest(layout: Layout, slots: [Slot], a: Heading, b: Heading, end: Int) {
  require 0 <= end <= slots.size

  spec positions = range_list(0, end)
  claim (any index in 0..end {
    gives(layout, slots, a, index) and gives(layout, slots, b, index)
  })
    or end
      <= positions.filter(index => is_empty(slots, index)).size
        + positions.filter(index => is_spoiled(layout, slots, a, index)).size
        + positions.filter(index => is_spoiled(layout, slots, b, index)).size

  if end > 0 { faults_cover_the_rest(layout, slots, a, b, end - 1) }
}

// No tie can be read, so it doesn't matter which heading is tried first.
proof fn winner_is_unique(layout: Layout, slots: [Slot], a: Heading, b: Heading) {
  require is_readable(layout, slots, a), is_readable(layout, slots, b)
  claim a == b

  winners_share_a_slot(layout, slots, a, b)
  prove every index in 0..slots.size {
    if gives(layout, slots, a, index) and gives(layout, slots, b, index) { a == b }
  } by {
    if slots[index] is some(share) { a_share_has_one_heading(layout, share, index, a, b) }
  }
}

pub proof fn a_readable_heading_makes_sense(layout: Layout, slots: [Slot], heading: Heading) {
  require is_readable(layout, slots, heading)
  claim layout.makes_sense(heading)

  winners_share_a_slot(layout, slots, heading, heading)
}
