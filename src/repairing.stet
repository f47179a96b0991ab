// Rebuilds every share of a list from those that are left.
import big { Integer }
import ./encoded { Damage }
import ./layout { Layout }
import ./modular
import ./reading { hold_vote, read_number }
import ./refusal { Refusal }
import ./writing { Slot }

// A fresh share for each position, and in order, the positions whose slots don't hold theirs.
pub data Repaired { shares: List<List<u8>>, to_rewrite: List<Int> }

// The first number of a list that couldn't be decoded, counting from 0, and why.
pub data Undecodable { place: Int, damage: Damage }

pub Undecodable is Shown {
  fn text(self) -> Text { "number {@place} of the list can't be decoded: {@damage}" }
}

pub fn repair_shares(layout: Layout, slots: [Slot]) -> Repaired
    fails Refusal | Damage | Undecodable {
  vote = hold_vote(layout, slots)

  // Only the values are kept, since an encoded number takes far more memory.
  var values = List<Integer>()
  for place in 0..vote.heading.count {
    decoded = read_number(layout, slots, vote, place).decode() catch damage {
      fail Undecodable { place, damage }
    }

    values.push(decoded.value)
  }

  var shares = List<List<u8>>(), to_rewrite = List<Int>()
  for index, modulus in layout.scheme.moduli {
    remainders = values.map(value => modular.reduce(value, modulus))
    share = layout.write(index, vote.heading.bounds, remainders)
    if slots[index] != share { to_rewrite.push(index) }
    shares.push(share)
  }

  Repaired { shares, to_rewrite }
}
