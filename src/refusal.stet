// Why a request was turned down. None of these says that a number is damaged.
pub type Refusal = parts_too_narrow

pub Refusal is Shown {
  fn text(self) -> Text {
    match self {
      :parts_too_narrow => "parts of this width have too few moduli for this range and these faults"
    }
  }
}
