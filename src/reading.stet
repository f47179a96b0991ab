// Reads a list of numbers from its shares, or a worker's list of parts from one share.
part reading_proof

import big { Integer }
import ./encoded { Damage, Encoded }
import ./layout { Heading, Layout, a_share_has_one_heading, a_share_holds_its_count }
import ./parts { Part }
import ./refusal { Refusal }
import ./writing { Slot }

pub fn read_shares(layout: Layout, slots: [Slot]) -> List<Encoded> fails Refusal | Damage {
  claim succeeds == (hold_vote(layout, slots) succeeds)
  claim if hold_vote(layout, slots) fails Damage(damage) { fails Damage(same) and same == damage }
  claim every heading: Heading {
    if is_readable(layout, slots, heading) {
      succeeds
        and result.size == heading.count
        and every place, number in result { is_read_from(number, layout, slots, heading, place) }
    }
  }

  verdict = hold_vote(layout, slots)
  List.filled_by(verdict.heading.count, place => read_number(layout, slots, verdict, place))
}

pub fn read_share(layout: Layout, index: Int, share: [u8]) -> List<Part> fails Refusal {
  claim succeeds == any heading: Heading { layout.has_heading(share, index, heading) }
  claim every heading: Heading {
    if layout.has_heading(share, index, heading) {
      succeeds and result.size == heading.count and every place, part in result {
        part.scheme == layout.scheme
          and part.index == index
          and part.bounds == heading.bounds
          and part.remainder == layout.held(share, index, place)
      }
    }
  }

  if index < 0 or index >= layout.scheme.moduli.size { fail :no_such_part(index) }
  heading = layout.read_heading(index, share) else fail :spoiled_share
  List.filled_by(heading.count, place => {
    remainder = layout.remainder(index, share, place)
    Part(layout.scheme, index, remainder, heading.bounds) catch _ { never }
  })
}

// How a vote came out: the list's count and bounds, and the positions of the shares that don't give
// them.
pub data Verdict { heading: Heading, spoiled: List<Int> }

// Finds the heading that most shares give. It fails if too many slots are empty or spoiled.
pub fn hold_vote(layout: Layout, slots: [Slot]) -> Verdict fails Refusal | Damage {
  spec has_every_slot = slots.size == layout.scheme.moduli.size

  claim (fails Refusal(_)) == not has_every_slot
  claim (fails Damage.too_many_missing)
    == (has_every_slot and empty_slots(slots).size > layout.scheme.faults.missing)
  claim if succeeds { is_verdict(result, layout, slots) }
  claim every heading: Heading {
    if is_readable(layout, slots, heading) { succeeds and result.heading == heading }
  }

  faults = layout.scheme.faults
  part_count = layout.scheme.moduli.size
  if slots.size != part_count { fail Refusal.needs_slot_count(part_count) }
  proof empty_slots_are_counted(slots, slots.size)
  if slots.count(slot => slot is none) > faults.missing { fail Damage.too_many_missing }

  // More than twice as many shares are there as may be wrong. So a heading that leaves few enough
  // spoiled has most of the votes, and in a tie there's no such heading.
  headings = List.filled_by(part_count, index => layout.read_heading(index, try slots[index]))
  prove every heading: Heading {
    every index in 0..part_count {
      (headings[index] == heading) == gives(layout, slots, heading, index)
    }
  }

  for at, candidate in headings {
    invariant every heading: Heading {
      if is_readable(layout, slots, heading) {
        every index in 0..at { not gives(layout, slots, heading, index) }
      }
    }

    heading = candidate else continue
    var spoiled = List<Int>()
    for index, slot in slots {
      invariant spoiled
        == range_list(0, index).filter(done => is_spoiled(layout, slots, heading, done))

      if slot is not none and headings[index] != heading { spoiled.push(index) }
    }

    if spoiled.size <= faults.wrong {
      prove every other: Heading {
        if is_readable(layout, slots, other) { other == heading }
      } by {
        winner_is_unique(layout, slots, heading, other)
      }

      return Verdict { heading, spoiled }
    }
  }

  prove every heading: Heading { not is_readable(layout, slots, heading) } by {
    if is_readable(layout, slots, heading) { winners_share_a_slot(layout, slots, heading, heading) }
  }

  fail Damage.too_many_wrong
}

// Returns the number at `place`. A spoiled share's position holds 0, and is disputed.
pub fn read_number(layout: Layout, slots: [Slot], verdict: Verdict, place: Size) -> Encoded {
  proved require is_verdict(verdict, layout, slots), place < verdict.heading.count
  claim is_read_from(result, layout, slots, verdict.heading, place)

  prove every index in 0..slots.size {
    verdict.spoiled.has(index) == is_spoiled(layout, slots, verdict.heading, index)
  }

  remainders = List.filled_by(slots.size, index => {
    share = try slots[index]
    if verdict.spoiled.has(index) { return some(0) }
    proof a_share_holds_its_count(layout, share, index, verdict.heading)
    some(layout.remainder(index, share, place))
  })

  proof a_readable_heading_makes_sense(layout, slots, verdict.heading)
  number = Encoded.from_remainders(layout.scheme, remainders, verdict.heading.bounds) catch _ {
    never
  }

  number.with_disputes(verdict.spoiled)
}
