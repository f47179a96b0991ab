// The rules that shares keep, from writing a list to reading or repairing it. Nothing here is
// compiled.
import big { Integer }
import ./encoded { Encoded }
import ./layout { Heading, Layout, a_share_reads_back }
import ./parts { Part }
import ./reading { empty_slots, is_readable, read_share, read_shares, stand_for, wrong_slots }
import ./repairing { mend_to, remainders_of, repair_shares }
import ./writing { Slot, can_write, column, heading_for, is_in_all, write_share, write_shares }

// While each number's faults are within the promise, it comes back with just those named.
pub proof fn reading_keeps_the_promise(
  layout: Layout,
  slots: [Slot],
  heading: Heading,
  place: Int,
  x: Integer,
) {
  spec wrong = wrong_slots(layout, slots, heading, place, x.value())

  require is_readable(layout, slots, heading), 0 <= place < heading.count
  require heading.bounds.holds(x.value()), wrong.size <= layout.scheme.faults.wrong

  spec numbers = read_shares(layout, slots)
  claim numbers.size == heading.count
  claim numbers[place].decode().value.value() == x.value()
  claim numbers[place].decode().missing == empty_slots(slots)
  claim numbers[place].decode().wrong == wrong

  reading.reading_counts_every_fault(numbers[place], layout, slots, heading, place, x.value())
}

// Whether each number is of the layout's scheme, has bounds that hold its value, and has all of
// that value's remainders.
spec fn are_undamaged(numbers: [Encoded], layout: Layout, values: [Integer]) -> Bool {
  numbers.size == values.size and every place, number in numbers {
    number.scheme == layout.scheme
      and number.bounds.holds(values[place].value())
      and every index in 0..layout.scheme.moduli.size {
        number.is_right(index, values[place].value())
      }
  }
}

// Within the promise, repair gives byte for byte the shares that the undamaged list is written as.
// That's either reading's promise, or repair's wider one.
pub proof fn repair_restores_every_byte(
  layout: Layout,
  numbers: [Encoded],
  values: List<Integer>,
  slots: [Slot],
) {
  spec heading = heading_for(layout.scheme, numbers.map(number => number.bounds))

  require are_undamaged(numbers, layout, values)
  require stand_for(layout, slots, heading, values) or mend_to(layout, slots, heading, values)

  claim can_write(layout.scheme, numbers)
  claim if write_shares(layout, numbers) returns written {
    if repair_shares(layout, slots) returns repaired {
      repaired.shares.size == written.size and every index, share in repaired.shares {
        written[index] is some(original) and original == share
      }
    }
  }

  undamaged_columns(layout, numbers, values)
}

proof fn undamaged_columns(layout: Layout, numbers: [Encoded], values: [Integer]) {
  require are_undamaged(numbers, layout, values)
  claim every index, modulus in layout.scheme.moduli {
    is_in_all(numbers, index) and column(numbers, index) == remainders_of(values, modulus)
  }
}

// A slot that's left as it was written has no fault of its own: it's empty only if its part was
// missing, it isn't spoiled, and it holds each number's remainder, reduced.
pub proof fn writing_adds_no_fault(layout: Layout, numbers: [Encoded], index: Int) {
  require can_write(layout.scheme, numbers), 0 <= index < layout.scheme.moduli.size

  spec heading = heading_for(layout.scheme, numbers.map(number => number.bounds))
  claim if write_shares(layout, numbers) returns written {
    match written[index] {
      none => not is_in_all(numbers, index)
      some(share) => layout.has_heading(share, index, heading) and every place, number in numbers {
        number.remainders[index] is some(remainder)
          and layout.held(share, index, place) == remainder.floor_mod(layout.scheme.moduli[index])
      }
    }
  }

  if write_shares(layout, numbers) returns written {
    if written[index] is some(share) {
      a_share_reads_back(layout, share, index, heading, column(numbers, index))
    }
  }
}

// A worker that has each number's part in one position writes the share that the whole list has.
pub proof fn a_worker_writes_the_same_share(
  layout: Layout,
  numbers: [Encoded],
  index: Int,
  parts: [Part],
) {
  require can_write(layout.scheme, numbers), 0 <= index < layout.scheme.moduli.size
  require parts.size == numbers.size
  require every place, part in parts {
    part.scheme == layout.scheme
      and part.index == index
      and part.bounds == numbers[place].bounds
      and numbers[place].remainders[index] == part.remainder
  }

  claim if write_shares(layout, numbers) returns written {
    if write_share(layout, index, parts) returns share { written[index] == share }
  }

  prove parts.map(part => part.bounds) == numbers.map(number => number.bounds)
  prove parts.map(part => part.remainder) == column(numbers, index)
}
