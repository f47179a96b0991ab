// The laws of writing and reading shares that users rely on. Nothing here is compiled.
//
// Two more are about private details of the bytes, and so are kept with those:
// `a_changed_byte_is_caught` in layout_proof.stet, and `other_bits_are_harmless` in packing.stet.
import big { Integer }
import ./encoded { Encoded }
import ./layout { Heading, Layout, a_share_reads_back }
import ./parts { Part }
import ./reading { empty_slots, is_readable, read_shares, wrong_slots }
import ./writing { Slot, can_write, column, heading_for, is_in_all, write_share, write_shares }

// While each number's faults are within the promise, it comes back with just those named.
pub proof fn reading_keeps_the_promise(
  layout: Layout,
  slots: [Slot],
  heading: Heading,
  place: Int,
  x: Integer,
) {
  spec wrong = wrong_slots(layout, slots, heading, place, x.value())

  require is_readable(layout, slots, heading), 0 <= place < heading.count
  require heading.bounds.holds(x.value()), wrong.size <= layout.scheme.faults.wrong

  spec numbers = read_shares(layout, slots)
  claim numbers.size == heading.count
  claim numbers[place].decode().value.value() == x.value()
  claim numbers[place].decode().missing == empty_slots(slots)
  claim numbers[place].decode().wrong == wrong

  reading.reading_counts_every_fault(numbers[place], layout, slots, heading, place, x.value())
}

// However a list's count was forged, it's only read if some slot has a bit for each number.
pub proof fn a_count_cannot_outgrow_its_shares(layout: Layout, slots: [Slot], heading: Heading) {
  require is_readable(layout, slots, heading)
  claim any slot in slots { slot is some(share) and heading.count <= 8 * share.size }

  reading.winners_share_a_slot(layout, slots, heading, heading)
}

// A slot that's left as it was written has no fault of its own: it's empty only if its part was
// missing, it isn't spoiled, and it holds each number's remainder, reduced.
pub proof fn writing_adds_no_fault(layout: Layout, numbers: [Encoded], index: Int) {
  require can_write(layout.scheme, numbers), 0 <= index < layout.scheme.moduli.size

  spec heading = heading_for(layout.scheme, numbers.map(number => number.bounds))
  claim if write_shares(layout, numbers) returns written {
    match written[index] {
      none => not is_in_all(numbers, index)
      some(share) => layout.has_heading(share, index, heading) and every place, number in numbers {
        number.remainders[index] is some(remainder)
          and layout.held(share, index, place) == remainder.floor_mod(layout.scheme.moduli[index])
      }
    }
  }

  if write_shares(layout, numbers) returns written {
    if written[index] is some(share) {
      a_share_reads_back(layout, share, index, heading, column(numbers, index))
    }
  }
}

// A worker that has each number's part in one position writes the share that the whole list has.
pub proof fn a_worker_writes_the_same_share(
  layout: Layout,
  numbers: [Encoded],
  index: Int,
  parts: [Part],
) {
  require can_write(layout.scheme, numbers), 0 <= index < layout.scheme.moduli.size
  require parts.size == numbers.size
  require every place, part in parts {
    part.scheme == layout.scheme
      and part.index == index
      and part.bounds == numbers[place].bounds
      and numbers[place].remainders[index] == part.remainder
  }

  claim if write_shares(layout, numbers) returns written {
    if write_share(layout, index, parts) returns share { written[index] == share }
  }

  prove parts.map(part => part.bounds) == numbers.map(number => number.bounds)
  prove parts.map(part => part.remainder) == column(numbers, index)
}
