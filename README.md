# remainders
This Stet package splits an integer into small *parts*, which are its remainders by several moduli. The parts can travel, be stored, or be added and multiplied separately. Spare parts recover the exact result when some are missing or wrong, and the wrong ones are named. This is known as a redundant residue number system.

## Try it
With this package in a folder named remainders, run these commands beside it. Adding it can take a minute.
```sh
stet new example tool empty
cd example
stet add ../remainders scope/remainders
```
Put this program in src/main.stet, and run `stet run`.
```stet
import scope/remainders { Encoded, Faults, Range, Scheme }

fn main() {
  // Results of up to a million either way, in 8-bit parts. One may be missing, and another wrong.
  scheme = Scheme(Range(-1_000_000, 1_000_000), 8, Faults { missing: 1, wrong: 1 })
  Console.print("moduli: {scheme.moduli}")

  // Each number comes with bounds, which say how large one of its kind could be.
  price = Encoded(scheme, 1250, Range(0, 5000))
  total = price.mul(Encoded(scheme, 3, Range(0, 100)))
  Console.print("bounds: {total.bounds}")

  // One part never arrives, and another is garbled.
  var received = copy total.remainders
  received[1] = none
  received[4] = 7
  decoded = Encoded.from_remainders(scheme, received, total.bounds).decode()
  Console.print("total: {decoded.value}, missing: {decoded.missing}, wrong: {decoded.wrong}")

  _ = price.mul(price) catch refusal { Console.print("refused: {refusal}") }
}
```
It prints:
```
moduli: [241, 247, 251, 253, 255, 256]
bounds: 0..=500000
total: 3750, missing: [1], wrong: [4]
refused: a number in 0..=25000000 could leave the protected range
```
In a longer example, demo/main.stet, six workers total an invoice from one part each.

## Store and repair a list
A list is stored as one *share* for each position, which holds a heading and then every number's remainder. Keep each share on its own disk. A *slot* is what a disk holds, which is any bytes or `none`. Run this program as you did the first, and read [Before you overwrite a share](#before-you-overwrite-a-share) before you use real disks.
```stet
import scope/remainders { Encoded, Faults, Range, Scheme, read_shares, repair_shares, write_shares }

fn main() {
  scheme = Scheme(Range(-1_000_000, 1_000_000), 8, Faults { missing: 1, wrong: 1 })
  numbers = [1000, 0, -7].map(value => Encoded(scheme, value, Range(-10, 5000)))
  written = write_shares(scheme, numbers)

  // One disk is lost, and another is wiped.
  var slots = copy written
  slots[1] = none
  slots[4] = List.filled(65, u8(0))
  first = read_shares(scheme, slots)[0].decode()
  Console.print("first: {first.value}, missing: {first.missing}, wrong: {first.wrong}")

  repaired = repair_shares(scheme, slots)
  if repaired.is_unchecked or not repaired.foreign.is_empty() {
    Console.print("look at the disks before you overwrite any")
    return
  }

  // Keep to this order, and replace each share whole.
  for index in repaired.to_rewrite { slots[index] = repaired.shares[index] }
  Console.print("rewrote: {repaired.to_rewrite}, as written: {slots == written}")
}
```
It prints:
```
first: 1000, missing: [1], wrong: [4]
rewrote: [1, 4], as written: true
```

## The calls
| Call | What it does |
|-|-|
| `Range(low, high)` | Makes a range that includes both ends. `Range.from_big` takes `big.Integer`s. |
| `Scheme(range, part_bits, faults)` | Picks the moduli for a *protected range*, with one spare for each missing part and two for each wrong one. |
| `Encoded(scheme, value, bounds)` | Encodes an Int. `Encoded.from_big` takes a `big.Integer`. |
| `a.add(b)`, `a.sub(b)`, `a.mul(b)` | Work on two numbers, or on two parts in the same position. |
| `number.remainders`, `Encoded.from_remainders(scheme, remainders, bounds)` | Go to and from a plain list. |
| `number.parts()`, `Encoded.from_parts(scheme, parts)` | Split a number into `Part`s, and *gather* them in any order, with any repeats. A position whose copies disagree is *disputed*. |
| `Part(scheme, index, remainder, bounds)` | Rebuilds a part that was sent or stored. |
| `number.decode()` | Returns the `value` as a `big.Integer`, and the `missing` and `wrong` positions, counting from 0. |
| `write_shares(scheme, numbers)` | Returns the slots, as FORMAT.md lays them out. A position that all the numbers lack leaves its slot empty. |
| `read_shares(scheme, slots)` | Returns the numbers. An empty slot is a missing part in each. |
| `repair_shares(scheme, slots)` | Decodes every number, and returns fresh `shares` and the positions `to_rewrite`. |
| `read_share(scheme, index, share)`, `write_share(scheme, index, parts)` | Go from one share to its `Part`s and back, for a worker. |

Too much damage fails with a `Damage`, which is `:too_many_missing` or else `:too_many_wrong`. A bad request fails with a `Refusal`, such as `:could_overflow`. But a width below 1, or a count of faults that's negative or above 2^56, is a panic in the caller.

### How damaged shares count
A share is *spoiled on its own* if its heading is damaged or makes no sense, if its size isn't what its heading implies, or if it's for another position, range or set of moduli. It's also spoiled if it's *outvoted*, which means that its count and bounds aren't those that most shares give. Reading puts a disputed 0 in a spoiled share's position, so it counts as wrong.

Repair calls a slot *lost* if it's empty or spoiled on its own. Lost slots use the allowance for missing parts, and then the one for wrong parts. **So repair may succeed where reading fails,** as with two wiped disks under 1 missing and 1 wrong. Rewrite what it lists, and then read. Given a slot for each position, it can fail in three ways:
1. It gives `:too_many_missing` if the lost slots are more than both allowances together.
2. Otherwise it gives `:too_many_wrong` if more shares are outvoted than may still be wrong.
3. Otherwise each number may have that many wrong parts, outvoted shares included. If one can't be decoded, it gives an `Undecodable`, with the first one's `place`, counting from 0, and its `damage`.

## What to watch for
A number is *within the promise* if its bounds are true, and no more of its parts are missing or wrong than the scheme allows. For repair, faults count as described above.

### Numbers and parts
- **Past the promise, damage can look like another number.** Decoding and repair then give that number, and may name good parts as wrong. Unused spares for missing parts make this rarer. Remainders that are all zeroed can decode as 0.
- **The promise is about the number that you decode.** Faults in different positions of its operands add up.
- **Your bounds and positions are believed.** Bounds that are too narrow can let an overflow through, or make intact parts fail as too many wrong. A part in another's position can leave one missing and one wrong.
- **Gathering doesn't vote on bounds.** One part with wide bounds widens the number's, so later arithmetic may be refused.
- **A dispute isn't passed on.** Decoding counts and names that position as wrong, even if it holds the right remainder. `remainders`, `parts()`, arithmetic and writing take that as an ordinary remainder. To learn of every fault, decode the number that you gathered or read.
- **Decoding and reading don't trade spares,** so for them `Faults { wrong: 1 }` tolerates no missing part.
- **Mark a missing part with `none`.** Arithmetic and writing reduce an *impossible* remainder, which is negative or isn't below its modulus. So remainders that are all -1 go into a sum as the number -1.
- **Parts aren't secret or signed.**

### Stored lists
- **Keep a list for each kind of number.** A number that's read has its list's bounds, so arithmetic that was allowed before storing may be refused.
- **A share's check covers only its heading, which doesn't name its list.** Only decoding finds a wrong remainder, or a share of another list with the same count and bounds.
- **With none wrong allowed, one flipped bit in a remainder stops repair.** You can repair the same shares under a scheme that divides its spares differently, such as 1 missing and 1 wrong in place of 3 missing. That works for reading and decoding too.
- **Mend a disk with `repair_shares`.** If you read a list and write it back, a spoiled share's zeros are stored under a good heading.

### Before you overwrite a share
- **See whether the repair `is_unchecked`,** which it is just when the lost slots are as many as the spares. So with no spares, every repair is. It then can't notice a wrong remainder, and may give a number that you never stored. A checked repair is still only sure within the promise.
- **Look at each `foreign` position,** since it may hold an intact share of another list. Its slot has at least 36 bytes and starts with `RRS`, but has another version or fingerprint, perhaps only through damage. It counts as lost, and is listed to rewrite.
- **Keep to the order of `to_rewrite`,** and finish each share before you start the next.
- **Replace each share whole,** as by renaming a new file over the old one. The order only guards against a share that's cut short, and only if a part may be missing.
- **When you change a list, keep its old shares until all the new ones are stored.** If you overwrite them and stop partway, both lists can be lost, or repair can make a third out of the mixture.

### Time and memory
- **Limit any range or count of faults that comes from untrusted input.** Nothing caps them at a size that's quick.
- **Time grows with the square of the number of parts,** and faster when many are wrong. Decoding took about 2 microseconds for 64 bits with one part wrong, 14 ms for 4,096 bits with 50 wrong, and over a second with 200 wrong parts of 64 bits.
- **Make a scheme once.** Picking 3,000 moduli took 0.3 seconds, and picking nearly all that a width has took 1 second for 16 bits, and 15 for 18. A width of up to 20 bits that has too few is refused in a few seconds at most, but a greater one takes longer.
- **Each `Part` has its own copy of the scheme and the bounds,** so the memory for `parts()` grows with the square too, to 150 MB for 3,000. With that many, use `remainders`.
- **A list that's read takes far more memory than its shares,** by a factor that only the scheme sets. A number takes about 450 bytes with six parts, and 36 KB with 1,500.
- **Repair keeps only the values and a copy of the shares.** With six parts, it took 0.2 seconds for 100,000 numbers, and 16 for ten million.

## What's proved
These hold for every scheme, and for integers of any size.

**Schemes**
- The moduli have no common factors, and their remainders fit the width. They follow the rule in src/theory/choice.stet, which looks only at the range's size, the width and the number of spares.
- A scheme is refused only if no moduli that fit both the width and an Int would work, and then with `:parts_too_narrow`.

**Numbers and parts**
- Encoding gives the true remainders. Each remainder of a result is the reduced sum, difference or product of the two in its position, and is missing just where either was. So it's right wherever both were.
- A result has the tightest bounds that its operands' allow. Operands of one scheme and position are refused exactly when those leave the protected range.
- Splitting lists each part that's there once, in order. If there are any, gathering them gives the number back, without its disputes. Encoding, `from_remainders` and arithmetic never give a dispute.
- Gathering keeps each position's smallest copy, so that fits the width if all the copies do. It takes the smallest bounds that cover every part's, or the protected range if there are none. It refuses parts of the right scheme just when more positions are disputed than may be wrong.

**Decoding**
- Within the promise, it returns the exact integer, and names just the missing and wrong parts.
- That holds for gathered parts, where a position is wrong if any copy is, and only one part's bounds need be true. The gathered remainders and bounds can be stored, and still give that integer.
- Whatever the damage, an answer is within the bounds, and the parts that it names are just those that are missing, disputed or disagree with it, and no more than promised. This is checked on every call.
- Its slow step is guessing the number. It makes at most one guess, and one more for each part that may be wrong.

**Shares**
- Writing is refused exactly when a number is of another scheme, or a position is missing from only some numbers.
- A share's bytes depend only on the scheme, the position, the reduced remainders and the smallest bounds that cover every number's. It holds those remainders, and isn't spoiled on its own.
- A worker writes the same bytes. It reads the remainders that its share holds, and is refused exactly when that's spoiled on its own.
- Any one changed byte of a heading spoils its share. A flipped bit after the heading changes one remainder at most.
- Reading succeeds exactly when each position has a slot, no more are empty than may be missing, and no more are spoiled than may be wrong. A tied vote is never read.
- Reading gives each number the list's bounds, and what each share holds for it, or a disputed 0. Whatever the bad bytes are, each number within the promise then decodes exactly, with just its faults named.
- A forged count can't make reading or repair take on more numbers than the largest share has bits.

**Repair**
- Within the promise, it gives byte for byte the shares of the undamaged list. That covers every list whose numbers are within the promise as they're read, with or without emptying the lost slots.
- Whatever the damage, it only gives a list that could have come to your slots within the promise. Decoding checks this on every call.
- It lists just the slots that don't hold their fresh share: the lost ones and then the others, each group in rising order. If a part may be missing, you can stop anywhere in that rewriting, even with a share cut short, and repair still gives the same shares.
- Emptying lost slots never changes its shares, its positions to rewrite, or its failure.
- It's unchecked, and fails for too many lost or outvoted slots, exactly when this page says.

Each of those calls ends, and doesn't panic, given enough memory and stack. The proofs rely on the claims of Stet's standard library, and of its `big` and `cursor` libraries.

## What's only tested
- The rule for picking moduli is still the one that stored parts were made with (tests/stored.tests), and shares have the bytes that FORMAT.md gives (src/layout.tests).
- A share of another position, range or set of moduli is spoiled. The last two rest on SHA-256.
- A call that's refused gives the right `Refusal`, an `Undecodable` has the right `place` and `damage`, and each failure has the right words.
- A lone wrong remainder never gets into a checked repair's shares, even if the lost slots leave no allowance for it.
- Repair names just the foreign positions, in rising order.
- The five calls for shares in remainders.stet, of one line each, pass their arguments to the proved code and return its answer.
- No proof covers time or memory. Scripts in test/ limit them for refusing garbage and narrow parts, and for reading and repairing 100,000 numbers or a forged count.
