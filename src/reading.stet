// Reads a list of numbers from its shares, or a worker's list of parts from one share.
import ./encoded { Damage, Encoded }
import ./layout { Heading, Layout }
import ./parts { Part }
import ./refusal { Refusal }
import ./writing { Slot }

pub fn read_shares(layout: Layout, slots: [Slot]) -> List<Encoded> fails Refusal | Damage {
  vote = hold_vote(layout, slots)
  List.filled_by(vote.heading.count, place => read_number(layout, slots, vote, place))
}

pub fn read_share(layout: Layout, index: Int, share: [u8]) -> List<Part> fails Refusal {
  if index < 0 or index >= layout.scheme.moduli.size { fail :no_such_part(index) }
  heading = layout.read_heading(index, share) else fail :spoiled_share
  List.filled_by(heading.count, place => {
    remainder = layout.remainder(index, share, place)
    Part(layout.scheme, index, remainder, heading.bounds) catch _ { never }
  })
}

// The list's count and bounds, and the positions of the shares that don't give them.
pub data Vote { heading: Heading, spoiled: List<Int> }

// Finds the heading that most shares give. It fails if too many slots are empty or spoiled.
pub fn hold_vote(layout: Layout, slots: [Slot]) -> Vote fails Refusal | Damage {
  faults = layout.scheme.faults
  part_count = layout.scheme.moduli.size
  if slots.size != part_count { fail Refusal.needs_slot_count(part_count) }
  if slots.count(slot => slot is none) > faults.missing { fail Damage.too_many_missing }

  // More than twice as many shares are there as may be wrong. So a heading that leaves few enough
  // spoiled has most of the votes, and in a tie there's no such heading.
  headings = List.filled_by(part_count, index => layout.read_heading(index, try slots[index]))
  for candidate in headings {
    heading = candidate else continue
    var spoiled = List<Int>()
    for index, slot in slots {
      if slot is not none and headings[index] != heading { spoiled.push(index) }
    }

    if spoiled.size <= faults.wrong { return Vote { heading, spoiled } }
  }

  fail Damage.too_many_wrong
}

// Returns the number at `place`. A spoiled share's position holds 0, and is disputed.
pub fn read_number(layout: Layout, slots: [Slot], vote: Vote, place: Size) -> Encoded {
  remainders = List.filled_by(slots.size, index => {
    share = try slots[index]
    some(if vote.spoiled.has(index) { 0 } else { layout.remainder(index, share, place) })
  })

  number = Encoded.from_remainders(layout.scheme, remainders, vote.heading.bounds) catch _ { never }
  number.with_disputes(vote.spoiled)
}
