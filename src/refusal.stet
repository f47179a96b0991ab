import ./range { Range }

// Why a request was turned down. Only `:conflicting_parts` and `:spoiled_share` can mean damage.
pub type Refusal =
  | parts_too_narrow
  | empty_range
  | could_overflow(Range)
  | outside_bounds
  | needs_part_count(Int)
  | different_schemes
  | different_parts
  | no_such_part(Int)
  | conflicting_parts(Int)
  | partly_missing(Int)
  | needs_slot_count(Int)
  | spoiled_share

pub Refusal is Shown {
  fn text(self) -> Text {
    match self {
      :parts_too_narrow => "parts of this width have too few moduli for this range and these faults"
      :empty_range => "the low end of a range can't be above its high end"
      :could_overflow(bounds) => "a number in {bounds} could leave the protected range"
      :outside_bounds => "the value is outside the bounds that were given for it"
      :needs_part_count(count) => "expected {count} remainders, with none for each that's missing"
      :different_schemes => "numbers or parts of different schemes can't be combined"
      :different_parts => "parts in different positions can't be combined"
      :no_such_part(index) => "the scheme has no part {index}"
      :conflicting_parts(index) => "part {index} was given twice, with different remainders"
      :partly_missing(index) => "part {index} is missing from some of the numbers, but not from all"
      :needs_slot_count(count) => "expected {count} slots, with none for each that's empty"
      :spoiled_share => "the share is damaged, or is for another position, range or set of moduli"
    }
  }
}
