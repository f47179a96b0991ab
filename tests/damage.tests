// Damages shares at random, and compares reading and repair with a model that never sees a byte.
import random
import remainders {
  Damage, Encoded, Faults, Range, Refusal, Scheme, Slot, Undecodable, read_share, read_shares,
  repair_shares, write_shares,
}
import ./samples { decoded, share_in }

type FaultCount = Int where 0 <= it <= 2
type Width = Int where 6 <= it <= 64
type Values = List<i16> where it.size <= 5
type Harms = List<(u8, Harm)> where it.size <= 5
type Losses = List<u8> where it.size <= 4

// A list to store, and what its scheme is made from.
data Drawn { width: Width, missing: FaultCount, wrong: FaultCount, values: Values }

// A stale share is one of a list that has a number more, or has wider bounds.
type Harm =
  | lose
  | garble(List<u8>)
  | change_heading(u8)
  | misplace
  | stale(Bool)
  | move(Move)
  | flip(u16)

// How the scheme that a list is moving to differs from its own.
type Move = wider_range | narrower_parts | more_spares

// What the model knows of a slot. `spoiled` and `foreign` are shares that are spoiled on their own.
type Held = empty | spoiled | foreign | share(Contents)
data Contents { bounds: Range, remainders: List<Int> }

// A list as it was written, its slots after the harms, and what the model knows of each.
data Trial {
  scheme: Scheme,
  numbers: List<Encoded>,
  written: List<Slot>,
  slots: List<Slot>,
  model: List<Held>,
}

type Outcome = repaired(List<List<u8>>, List<Int>, Bool) | damaged(Damage) | stopped(Undecodable)

fn Drawn.scheme(self) -> Scheme {
  Scheme(Range(-50_000, 50_000), @width, Faults { missing: @missing, wrong: @wrong })
}

// How many bits a remainder takes in this position's share.
fn width_at(scheme: Scheme, index: Int) -> Int { (scheme.moduli[index] - 1).bit_width() }

fn contents(numbers: [Encoded], index: Int, scheme: Scheme) -> Contents {
  Contents {
    bounds: if numbers.is_empty() { scheme.range } else { numbers[0].bounds },
    remainders: numbers.filter_map(number => number.remainders[index]),
  }
}

fn agrees(held: Held, other: Contents) -> Bool {
  held is :share(own)
    and own.bounds == other.bounds
    and own.remainders.size == other.remainders.size
}

// Returns the count and bounds that most shares give, with which positions are spoiled.
fn model_vote(model: [Held], faults: Faults) -> (Contents, List<Int>) fails Damage {
  if model.count(held => held is :empty) > faults.missing { fail :too_many_missing }
  shares = model.filter_map(held => if held is :share(own) { some(own) } else { none })
  winner =
    shares.max_by(share => model.count(held => agrees(held, share))) else fail :too_many_wrong
  spoiled =
    positions(model.size).filter(at => model[at] is not :empty and not agrees(model[at], winner))
  if spoiled.size > faults.wrong { fail :too_many_wrong }
  (winner, spoiled)
}

fn positions(count: Size) -> List<Int> { List.filled_by(count, index => index) }

fn lost_positions(model: [Held]) -> List<Int> {
  positions(model.size).filter(index => model[index] is not :share(_))
}

// The positions whose slots don't hold what was written, with the lost ones first.
fn model_order(model: [Held], slots: [Slot], written: [Slot]) -> List<Int> {
  positions(slots.size)
    .filter(index => slots[index] != written[index])
    .sorted_by(index => (model[index] is :share(_), index))
}

fn encode_all(scheme: Scheme, values: [i16], high: Int) -> List<Encoded> {
  values.map(value => Encoded(scheme, value, Range(-32_768, high)))
}

fn moved(scheme: Scheme, how: Move) -> Scheme {
  width = width_at(scheme, scheme.moduli.size - 1)
  match how {
    :wider_range => Scheme(Range(-50_000, 50_001), width, scheme.faults)
    :narrower_parts => Scheme(scheme.range, 5, scheme.faults)
    :more_spares => Scheme(scheme.range, width, Faults { missing: scheme.faults.spares() + 1 })
  }
}

fn harmed(list: Drawn, harms: [(u8, Harm)]) -> Trial {
  scheme = list.scheme()
  values = list.values
  numbers = encode_all(scheme, values, 32_767)
  written = write_shares(scheme, numbers)
  heading_size = share_in(write_shares(scheme, []), 0).size
  var slots = copy written
  var model = List.filled_by(slots.size, index => Held.share(contents(numbers, index, scheme)))
  for (drawn, harm) in harms {
    index = Int(drawn) % slots.size
    var share = share_in(written, index), held = Held.spoiled
    match harm {
      :lose => held = :empty
      :garble(bytes) => {
        share = bytes
        if bytes.size >= 36 and bytes.starts_with("RRS") { held = :foreign }
      }
      :change_heading(at) => {
        offset = Int(at) % heading_size
        share[offset] ^= max(at, 1)
        if 3 <= offset < 36 { held = :foreign }
      }
      :move(how) => {
        other = moved(scheme, how)
        share = share_in(write_shares(other, encode_all(other, values, 32_767)), index)
        held = :foreign
      }
      :misplace => share = if slots.size > 1 {
        share_in(written, (index + 1) % slots.size)
      } else {
        []
      }
      :stale(is_longer) => {
        other = if is_longer {
          encode_all(scheme, values + [7], 32_767)
        } else {
          encode_all(scheme, values, 40_000)
        }

        share = share_in(write_shares(scheme, other), index)
        held = :share(contents(other, index, scheme))
      }
      :flip(drawn_bit) => {
        if values.is_empty() { continue }
        width = width_at(scheme, index)
        bit = Int(drawn_bit) % (values.size * width)
        share[heading_size + bit / 8] ^= u8(128) >> (bit % 8)
        var flipped = contents(numbers, index, scheme)
        flipped.remainders[bit / width] ^= 1 << (width - 1 - bit % width)
        held = :share(flipped)
      }
    }

    slots[index] = if held is :empty { none } else { some(share) }
    model[index] = held
  }

  Trial { scheme, numbers, written, slots, model }
}

// Loses some slots, and flips a remainder in each of the others, for as long as a number is left
// that may have another wrong part. With less damage, the order of rewriting seldom matters.
fn most_harm(scheme: Scheme, count: Size, seed: u64) -> List<(u8, Harm)> {
  var rng = random.new(seed), order = positions(scheme.moduli.size), harms = List<(u8, Harm)>()
  rng.shuffle(edit order)
  both_allowances = scheme.faults.missing + scheme.faults.wrong
  lost_count = rng.below(both_allowances + 1)
  still_allowed = min(scheme.faults.wrong, both_allowances - lost_count)
  for index in order[..lost_count] {
    harms.push((u8(index), if rng.below(2) == 0 { :lose } else { :garble([0]) }))
  }

  for nth, index in order[lost_count..].first_items(count * still_allowed) {
    width = width_at(scheme, index)
    harms.push((u8(index), :flip(u16(nth / still_allowed * width + rng.below(width)))))
  }

  harms
}

fn outcome(scheme: Scheme, slots: [Slot]) -> Outcome {
  repaired = repair_shares(scheme, slots) catch problem {
    match problem {
      Damage(damage) => return :damaged(damage)
      Undecodable(number) => return :stopped(number)
      Refusal(refusal) => fail refusal
    }
  }

  :repaired(repaired.shares, repaired.to_rewrite, repaired.is_unchecked)
}

// Whether the vote went to the list's own count and bounds, and not to those of stale shares.
fn Trial.is_own_heading(self, winner: Contents) -> Bool {
  agrees(:share(winner), contents(@numbers, 0, @scheme))
}

// The positions that the vote rejected, or whose shares hold a wrong remainder at `place`.
fn Trial.wrong_positions(self, place: Int, rejected: [Int]) -> List<Int> {
  positions(@model.size).filter(index => {
    rejected.has(index)
      or (@model[index] is :share(own)
        and @numbers[place].remainders[index] != own.remainders[place])
  })
}

fn Trial.expect_restored(self) {
  repaired = repair_shares(@scheme, @slots)
  expect repaired.shares.map(share => some(share)) == @written
  expect repaired.to_rewrite == model_order(@model, @slots, @written)
}

// In reading's promise, only an empty slot is missing, and every spoiled share is wrong.
test "reading agrees with the model, and a list within reading's promise decodes and is repaired" (
  list: Drawn,
  harms: Harms,
) {
  trial = harmed(list, harms)
  Trial { scheme, slots, model, .. } = trial
  (winner, spoiled) = model_vote(model, scheme.faults) catch damage {
    expect read_shares(scheme, slots) fails Damage(problem) and problem == damage
    return
  }

  numbers = read_shares(scheme, slots)
  expect numbers.size == winner.remainders.size
  for place, number in numbers {
    expect number.bounds == winner.bounds
    expect number.remainders == List.filled_by(model.size, index => {
      if spoiled.has(index) {
        some(0)
      } else if model[index] is :share(own) {
        some(own.remainders[place])
      } else {
        none
      }
    })
  }

  if not trial.is_own_heading(winner) { return }
  empty = positions(model.size).filter(index => model[index] is :empty)
  var is_within_promise = true
  for place, number in numbers {
    wrong = trial.wrong_positions(place, spoiled)
    if wrong.size <= list.wrong {
      expect number.decode() == decoded(list.values[place], empty, wrong)
    } else {
      is_within_promise = false
    }
  }

  if is_within_promise { trial.expect_restored() }
}

// In repair's wider promise, lost slots use up the missing parts and then the wrong ones.
test "a list within repair's own promise is repaired, and past it repair fails as the model does" (
  list: Drawn,
  harms: Harms,
) {
  trial = harmed(list, harms)
  Trial { scheme, slots, model, .. } = trial
  lost = lost_positions(model)
  if lost.size > list.missing + list.wrong {
    expect repair_shares(scheme, slots) fails Damage.too_many_missing
    return
  }

  still_allowed = min(list.wrong, list.missing + list.wrong - lost.size)
  sound = model.map(held => if held is :share(_) { held } else { Held.empty })
  faults = Faults { missing: lost.size, wrong: still_allowed }
  (winner, outvoted) = model_vote(sound, faults) catch _ {
    expect repair_shares(scheme, slots) fails Damage.too_many_wrong
    return
  }

  if not trial.is_own_heading(winner) { return }
  for place in 0..list.values.size {
    wrong = trial.wrong_positions(place, outvoted)
    if wrong.size <= still_allowed { continue }

    // With enough spares left, it can't be taken for another number.
    if lost.size + wrong.size + still_allowed <= list.missing + 2 * list.wrong {
      expect repair_shares(scheme, slots) fails Undecodable(problem)
        and problem == Undecodable { place, damage: :too_many_wrong }
    }

    return
  }

  trial.expect_restored()
}

test "emptying slots whose shares a worker is refused never changes how repair ends" (
  list: Drawn,
  harms: Harms,
) {
  Trial { scheme, slots, .. } = harmed(list, harms)
  expected = outcome(scheme, slots)
  var by_hand = copy slots
  for index, slot in slots {
    share = slot else continue
    _ = read_share(scheme, index, share) catch _ {
      by_hand[index] = none
      expect outcome(scheme, by_hand) == expected
    }
  }
}

test "a repair says just when it's unchecked, and names just the foreign shares" (
  list: Drawn,
  harms: Harms,
) {
  Trial { scheme, slots, model, .. } = harmed(list, harms)
  repaired = repair_shares(scheme, slots) catch _ { return }
  expect repaired.is_unchecked == (lost_positions(model).size == list.missing + 2 * list.wrong)
  expect repaired.foreign == positions(model.size).filter(index => model[index] is :foreign)
}

test "however many slots are lost, one wrong remainder never gets into a checked repair" (
  list: Drawn,
  losses: Losses,
  flip: (u8, u16),
) {
  harms = losses.map(index => (index, Harm.lose)) + [(flip.0, Harm.flip(flip.1))]
  Trial { scheme, slots, written, .. } = harmed(list, harms)
  repaired = repair_shares(scheme, slots) catch _ { return }
  expect repaired.is_unchecked or repaired.shares.map(share => some(share)) == written
}

test "if a part may be missing, rewriting can stop anywhere and repair gives the same shares" (
  drawn: Drawn,
  more_missing: Bool,
  seed: u64,
  cut: u8,
) {
  list = Drawn { ..drawn, missing: 1 + Int(more_missing) }
  scheme = list.scheme()
  var trial = harmed(list, most_harm(scheme, list.values.size, seed))
  repaired = repair_shares(scheme, trial.slots)
  for index in repaired.to_rewrite {
    share = repaired.shares[index]
    for size in [0, Int(cut) % share.size, share.size - 1, share.size] {
      trial.slots[index] = copy share[..size]
      expect repair_shares(scheme, trial.slots).shares == repaired.shares
    }
  }

  expect trial.slots == trial.written
}
