import remainders { Part, Range, read_share, read_shares, write_share, write_shares }
import ./samples { Spoiling, byte_scheme, decoded, sample_slots, share_in, spoiled }

fn read_spoiled(how: Spoiling) -> List<Part> {
  read_share(byte_scheme(), 4, share_in(spoiled(sample_slots(), [4], how), 4))
}

test "a share is read alone as a list of parts" {
  parts = read_share(byte_scheme(), 4, share_in(sample_slots(), 4))
  expect parts.map(part => part.remainder) == [235, 0, 248]
  for part in parts {
    expect part.scheme == byte_scheme() and part.index == 4 and part.bounds == Range(-10, 5000)
  }

  expect read_share(byte_scheme(), 4, write_share(byte_scheme(), 4, [])).is_empty()
}

test "a share is refused as another position, or as one that the scheme doesn't have" {
  share = share_in(sample_slots(), 4)
  expect read_share(byte_scheme(), 3, share) fails :spoiled_share
  expect read_share(byte_scheme(), 6, share) fails :no_such_part(6)
  expect read_share(byte_scheme(), -1, share) fails :no_such_part(-1)
}

test "a worker refuses a share that's spoiled on its own, but not one that only a vote would show" {
  for how in Spoiling.all {
    if how.is_on_its_own { expect read_spoiled(how) fails :spoiled_share }
  }

  expect read_spoiled(:stale).size == 2
  expect read_spoiled(:other_bounds)[0].bounds == Range(-10, 1_000_000)
}

test "six workers who double their shares write what doubling the whole list does" {
  scheme = byte_scheme()
  slots = List.filled_by(6, index => {
    parts = read_share(scheme, index, share_in(sample_slots(), index))
    some(write_share(scheme, index, parts.map(part => part.add(part))))
  })

  numbers = read_shares(scheme, slots)
  expect numbers.map(number => number.decode()) == [decoded(2000), decoded(0), decoded(-14)]
  expect numbers.all(number => number.bounds == Range(-20, 10_000))

  doubled = read_shares(scheme, sample_slots()).map(number => number.add(number))
  expect slots == write_shares(scheme, doubled)
}
