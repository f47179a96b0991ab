// What a caller gets from gathering copies that disagree.
import remainders { Encoded, Faults, Part, Range, Scheme }
import ./samples { byte_scheme, decoded }

// Its remainders are 36, 12, 247, 241, 235 and 232.
fn thousand() -> Encoded { Encoded(byte_scheme(), 1000, Range(0, 5000)) }

fn part(index: Int, remainder: Int) -> Part {
  Part(byte_scheme(), index, remainder, Range(0, 5000))
}

fn gather(parts: [Part]) -> Encoded { Encoded.from_parts(byte_scheme(), parts) }

// Gathers all the parts of 1000, and one more.
fn with_copy(index: Int, remainder: Int) -> Encoded {
  gather(thousand().parts() + [part(index, remainder)])
}

fn read_back(number: Encoded) -> Encoded {
  Encoded.from_remainders(number.scheme, number.remainders, number.bounds)
}

test "a position holds the smallest of its copies in any order, even one that's no remainder" {
  (copies, smallest) = each(
    (copy [9, 7, 250][..], 7),
    (copy [9, 7, 250, -3][..], -3),
    (copy [300, 256, Int.max_value()][..], 256),
  )

  var parts = thousand().parts().filter(other => other.index != 4)
  for count, remainder in copies { parts.insert(each(0..=count), part(4, remainder)) }
  expect gather(parts).remainders == [36, 12, 247, 241, smallest, 232]
  expect gather(parts).decode() == decoded(1000, wrong: [4])
}

test "a disputed position is named even if it holds the right copy, until it's stored or split" {
  gathered = with_copy(5, 255)
  expect gathered.remainders == [36, 12, 247, 241, 235, 232]
  expect gathered.decode() == decoded(1000, wrong: [5])

  again = each(read_back(gathered), gather(gathered.parts()))
  expect again == thousand()
  expect again.decode() == decoded(1000)
}

test "a disputed position that holds the right copy still uses up a wrong part" {
  var parts = thousand().parts() + [part(5, 255)]
  parts[0] = part(0, 37)
  expect gather(parts).decode() fails :too_many_wrong
}

test "in arithmetic, whole or a part at a time, the copy that's held is an ordinary remainder" {
  (garbled, intact) = (with_copy(4, 7), with_copy(5, 255))
  by_parts = List.filled_by(6, index => garbled.parts()[index].add(intact.parts()[index]))
  sum = each(garbled.add(intact), intact.add(garbled), gather(by_parts))
  expect sum.remainders == [72, 24, 243, 229, 242, 208]
  expect sum.decode() == decoded(2000, wrong: [4])
  expect intact.add(intact).decode() == decoded(2000)
}

test "two disputed positions are refused by the lower one" {
  expect gather(thousand().parts() + [part(4, 7), part(2, 7)]) fails :conflicting_parts(2)
}

test "numbers can be compared and used as keys, and a dispute tells two apart" {
  expect with_copy(5, 232) == thousand()
  expect with_copy(5, 255) != thousand()
  expect Set.of([thousand(), with_copy(5, 232), with_copy(5, 254), with_copy(5, 255)]).size == 2
}

type Place = Int where 0 <= it < 6

test "damage of any size decodes as it would with no remainder at all in each disputed position" (
  lost: Place?,
  replaced: (Place, u8)?,
  copies: [(Place, i8); 2],
) {
  scheme = Scheme(Range(0, 34), 4, Faults { wrong: 2 })
  var marked = Encoded(scheme, each(0, 17, 34), scheme.range).remainders
  if replaced is some((place, byte)) { marked[place] = byte % 16 }
  if lost is some(place) { marked[place] = none }

  var parts = Encoded.from_remainders(scheme, marked, scheme.range).parts()
  for (place, remainder) in copies {
    parts.push(Part(scheme, place, remainder, scheme.range))
    marked[place] = if marked[place] is none or marked[place] == remainder {
      remainder
    } else {
      -999
    }
  }

  expect outcome(Encoded.from_parts(scheme, parts))
    == outcome(Encoded.from_remainders(scheme, marked, scheme.range))
}

fn outcome(number: Encoded) -> Text {
  answer = number.decode() catch damage { return "{damage}" }
  "{answer.value}, missing {answer.missing}, wrong {answer.wrong}"
}
