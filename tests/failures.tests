// What a caller is told when a call fails, including the bounds, counts and positions.
import remainders { Damage, Encoded, Faults, Part, Range, Refusal, Scheme, Undecodable }

// It has four parts.
fn small_scheme() -> Scheme { Scheme(Range(0, 1000), 8, Faults { wrong: 1 }) }

test "an overflow is reported with the bounds that the result would have had" {
  a = Encoded(small_scheme(), 5, Range(2, 900))
  b = Encoded(small_scheme(), 5, Range(3, 200))
  (a_part, b_part) = (a.parts()[0], b.parts()[0])
  expect refusal_of(() => a.add(b)) == :could_overflow(Range(5, 1100))
  expect refusal_of(() => a.sub(b)) == :could_overflow(Range(-198, 897))
  expect refusal_of(() => a.mul(b)) == :could_overflow(Range(6, 180_000))
  expect refusal_of(() => a_part.sub(b_part)) == :could_overflow(Range(-198, 897))
  expect refusal_of(() => Encoded(a.scheme, 5, Range(-1, 9))) == :could_overflow(Range(-1, 9))
}

fn refusal_of<T>(call: fn() -> T fails Refusal) -> Refusal? {
  _ = call() catch refusal { return refusal }
  none
}

fn message(refusal: Refusal) -> Text { "{refusal}" }

test message {
  :parts_too_narrow     => "parts of this width have too few moduli for this range and these faults"
  :empty_range          => "the low end of a range can't be above its high end"
  :outside_bounds       => "the value is outside the bounds that were given for it"
  :needs_part_count(4)  => "expected 4 remainders, with none for each that's missing"
  :different_schemes    => "numbers or parts of different schemes can't be combined"
  :different_parts      => "parts in different positions can't be combined"
  :no_such_part(7)      => "the scheme has no part 7"
  :conflicting_parts(2) => "part 2 was given twice, with different remainders"
  :partly_missing(1)    => "part 1 is missing from some of the numbers, but not from all"
  :needs_slot_count(4)  => "expected 4 slots, with none for each that's empty"
  :spoiled_share        => "the share is damaged, or is for another position, range or set of moduli"
}

expect message(:could_overflow(Range(-1, 9)))
  == "a number in -1..=9 could leave the protected range"

expect "{Damage.too_many_missing}" == "more parts are missing than the scheme tolerates"
expect "{Damage.too_many_wrong}" == "more parts are wrong than the scheme tolerates"

expect "{Undecodable { place: 2, damage: :too_many_wrong }}"
  == "number 2 of the list can't be decoded: more parts are wrong than the scheme tolerates"

test "a conflict is reported by the part's position, and not by its place in the list" {
  scheme = Scheme(Range(0, 1000), 8, Faults { missing: 2 })
  parts = [Part(scheme, 3, 1, scheme.range), Part(scheme, 3, 2, scheme.range)]
  expect Encoded.from_parts(scheme, parts) fails :conflicting_parts(3)
}
