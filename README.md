# remainders
A Stet package that encodes an integer as its remainders by several moduli. These small *parts* can travel, be stored, or be added and multiplied separately. Spare ones recover the exact result when some are missing or wrong. This is known as a redundant residue number system.

Add it with `stet add DIR scope/remainders`, where DIR is this folder, and then write `import scope/remainders { Encoded, Faults, Range, Scheme }`.

```stet
// Results of up to a million either way, in 8-bit parts. One may be missing, and another wrong.
scheme = Scheme(Range(-1_000_000, 1_000_000), 8, Faults { missing: 1, wrong: 1 })
expect scheme.moduli == [241, 247, 251, 253, 255, 256]

// Each number comes with bounds, which say how large one of its kind could be.
price = Encoded(scheme, 1250, Range(0, 5000))
total = price.mul(Encoded(scheme, 3, Range(0, 100)))
expect total.bounds == Range(0, 500_000)

var received = copy total.remainders
received[1] = none
received[4] = 7
decoded = Encoded.from_remainders(scheme, received, total.bounds).decode()
expect decoded.value.to_int() == 3750 and decoded.missing == [1] and decoded.wrong == [4]

// This could reach 25 million, so it's refused.
expect price.mul(price) fails :could_overflow(_)
```

In demo/main.stet, six workers total an invoice from one part each. Build it with `stet build demo/main.stet -o tmp/demo`, and run `tmp/demo`.

| Call | What it does |
|-|-|
| `Range(low, high)` | Makes a range that includes both ends. `Range.from_big` takes two `big.Integer`s. |
| `Scheme(range, part_bits, faults)` | Picks the moduli, with one spare for each missing part and two for each wrong one. The same arguments always pick the same ones. |
| `Encoded(scheme, value, bounds)` | Encodes an Int. `Encoded.from_big` takes a `big.Integer`. |
| `a.add(b)`, `a.sub(b)`, `a.mul(b)` | Work on two encoded numbers, or on two parts in the same position. |
| `number.remainders`, `Encoded.from_remainders(scheme, remainders, bounds)` | Go to and from a plain list, which has `none` for a missing part. |
| `number.parts()`, `Encoded.from_parts(scheme, parts)` | Go to and from separate `Part`s, which may come back in any order, and more than once. A position whose copies disagree is *disputed*, and holds the smallest of them. |
| `Part(scheme, index, remainder, bounds)` | Rebuilds a part from its fields, after it was sent or stored. |
| `number.decode()` | Returns the `value` as a `big.Integer`, and the positions of the `missing` and `wrong` parts, counting from 0. |

`decode` fails with a `Damage`, which is `:too_many_missing` or `:too_many_wrong`. The other calls fail with a `Refusal`, such as `:could_overflow`.

## Storing a list as shares
A *share* is the bytes for one position of a list: a checked heading, and then each number's remainder. Keep each on its own disk. A `Slot` is what a disk holds, which is any bytes or `none`. FORMAT.md has the layout, for other programs.

```stet
scheme = Scheme(Range(-1_000_000, 1_000_000), 8, Faults { missing: 1, wrong: 1 })
numbers = [1000, 0, -7].map(value => Encoded(scheme, value, Range(-10, 5000)))
written = write_shares(scheme, numbers)

// One disk is lost, and another is wiped.
var slots = copy written
slots[1] = none
slots[4] = List.filled(65, u8(0))
decoded = read_shares(scheme, slots)[0].decode()
expect decoded.value.to_int() == 1000 and decoded.missing == [1] and decoded.wrong == [4]

repaired = repair_shares(scheme, slots)
expect repaired.to_rewrite == [1, 4]
expect not repaired.is_unchecked and repaired.foreign.is_empty()

// Keep to this order, and replace each share whole.
for index in repaired.to_rewrite { slots[index] = repaired.shares[index] }
expect slots == written
```

| Call | What it does |
|-|-|
| `write_shares(scheme, numbers)` | Returns a slot for each position. The list gets the smallest bounds that cover every number's. A position that's missing from all the numbers leaves its slot empty, and one that's missing from only some is refused. |
| `read_shares(scheme, slots)` | Returns the encoded numbers, each with the list's bounds. An empty slot is a missing part in every number. |
| `repair_shares(scheme, slots)` | Decodes every number. Returns fresh `shares`, the positions `to_rewrite`, whose slots are empty or differ from those, whether it `is_unchecked`, and which positions are `foreign`. |
| `read_share(scheme, index, share)`, `write_share(scheme, index, parts)` | Go from one share to a list of `Part`s and back, for a worker. |

A share is *spoiled* if its heading is damaged or makes no sense, if its size isn't what its heading implies, or if it's for another position, range or set of moduli. Such a share is spoiled *on its own*, and `read_share` refuses it. Among a list's shares, one is also spoiled if it's *outvoted*: its count and bounds aren't those that most give. When a list is read, a spoiled share's position holds 0 in every number, is disputed, and so counts as wrong.

Reading fails with a `Damage` if too many slots are empty, or else if too many shares are spoiled.

### Repairing
A slot is *lost* if it's empty, or holds a share that's spoiled on its own. Lost slots use the allowance for missing parts first, and each further one uses one from the allowance for wrong parts. **So repair may succeed where reading fails,** as with two wiped disks under 1 missing and 1 wrong. Rewrite the shares that it lists, and then read.
- If lost slots are more than both allowances together, repair fails with `:too_many_missing`.
- Otherwise, if outvoted shares are more than the wrong parts that are still allowed, it fails with `:too_many_wrong`.
- Otherwise each number may have that many wrong parts, outvoted shares included. If one can't be decoded, repair fails with an `Undecodable`, which has the `place` of the first, counting from 0, and its `damage`.

### Before you overwrite a share
- **See whether the repair `is_unchecked`,** which it is just when the lost slots are as many as the scheme's spares. So with no spares, every repair is. An unchecked repair can't notice a wrong remainder, and may give a number that you never stored. A checked one is still only sure within the promise.
- **Look before you overwrite a `foreign` position.** Its slot has at least 36 bytes and starts with `RRS`, but its version or fingerprint isn't this scheme's, so it may be an intact share of another list. These are named in rising order. They're still lost, and still listed to rewrite. A share that's damaged in just those bytes looks foreign too.
- **Keep a list's old shares until all its new ones are stored.** If you overwrite them in place and stop partway, both lists can be lost, or repair can make a third out of the mixture.
- **Keep to the order of `to_rewrite`,** and finish storing each share before you start the next. It has the lost positions first and then the others, each group in rising order. If a part may be missing, you can stop anywhere, even with the current share cut short, and repair still gives the same shares.
- **Replace each share whole where you can,** as by writing a new file and renaming it over the old one. The order only guards against a share that's cut short, and only if a part may be missing.

## What to watch for
- **The promise is about the number that you decode.** A part that's bad in any operand can be bad in the result, so faults in different positions add up.
- **You give the bounds and positions, and they're believed.** The spares only protect the remainders. If bounds that you pass back in are too narrow, an overflow can get through, and even intact parts can fail with `:too_many_wrong`. A part that arrives in another's position can leave one missing and one wrong.
- **Gathering takes the bounds that cover every part's, with no vote.** One part whose bounds are too wide widens the gathered number's, so later arithmetic may be refused.
- **A dispute belongs to the gathered number alone.** Decoding that number counts and names a disputed position as wrong, even if the copy that it holds is the right one. In `remainders`, `parts()` and arithmetic, that copy is an ordinary remainder, which from then on is named only if it's wrong. So decode the gathered number itself to learn of every bad copy.
- **So does the dispute of a number that was read with a spoiled share.** Arithmetic and writing take its 0 as an ordinary remainder. Writing that list back stores the zeros under a good heading, so use `repair_shares` to mend a disk.
- **A share's check covers only its heading.** Only decoding finds a wrong remainder, and that takes spares for wrong parts. Nor does a heading name its list, so a share of another with the same count and bounds isn't spoiled, and just has wrong parts. Past the promise, repair can decode another number, and then its shares hold that one.
- **Decoding and reading don't trade spares.** They refuse anything past either count, so `Faults { wrong: 1 }` tolerates no missing part. Only repair lets a lost slot use the allowance for wrong parts.
- **More wrong parts than promised can look like another number's,** and then that number comes back. Spares for missing parts make this rarer, while they're unused. A list that was wiped to zeros reads as 0. Parts aren't secret or signed.
- **Arithmetic reduces an impossible remainder,** which is one that's negative or isn't below its modulus. So a list that's all -1 goes into a sum as the number -1: mark a missing part with `none`.
- **Time grows with the square of the number of parts,** and faster when many are wrong. Decoding took about 2 microseconds for 64 bits with one part wrong, 14 ms for 4,096 bits with 50 wrong, and over a second with 200 wrong parts of 64 bits. Picking 3,000 moduli took 0.3 seconds, so make a scheme once. Finding that a width of up to 20 bits has too few took about a second at worst. It takes longer at greater widths, and picking nearly all that a width has is slow too: 1 second for 16 bits, and 15 for 18. Nothing caps the range or the counts of faults at a size that's quick, so limit any that come from untrusted input.
- **Each `Part` has its own copy of the scheme and the bounds,** so the memory for `parts()` grows with the square of their number too: 150 MB for 3,000. With that many, use `remainders`.
- **A list that's read takes far more memory than its shares,** since each number or part has its own copy of the scheme. It's in proportion to their size, by a factor that only the scheme sets: about 450 bytes a number with six parts, and 36 KB with 1,500. Repair keeps only the values, and a copy of the shares. With six parts, it took 0.2 seconds for 100,000 numbers, and 16 for ten million.

## What's proved
These hold for integers of any size, and for every scheme.

A number is *within the promise* if its bounds are true, and no more of its parts are missing or wrong than the scheme allows. Past the promise, nothing proves that damage is noticed: decoding and repair can give another number, and then name good parts as wrong.

**Making a scheme**
- The moduli have no common factors, and their remainders fit the width.
- They're exactly those that the rule in src/theory/choice.stet gives, which looks only at the range's size, the width and the number of spares.
- A scheme is refused only if no choice of moduli would work, and then with `:parts_too_narrow`. To work, they have to fit both the width and an Int, have no common factors, outnumber the spares, and tell the range's numbers apart without the spares.

**Encoding and arithmetic**
- Encoding gives the value's true remainders. A sum, difference or product has the right remainder wherever both operands did, whether it's worked out whole or a part at a time.
- Whatever the operands held, each remainder of a result is the sum, difference or product of the two in its position, reduced by its modulus. So it fits the width. It's missing just where either operand's was.
- A result's bounds are the tightest that its operands' bounds allow. Operands of one scheme (and for parts, one position) are refused exactly when some values within their bounds would leave the protected range.

**Splitting and gathering**
- Splitting loses, moves and invents no remainder. It lists each part once, in order.
- Each gathered remainder is the smallest copy that was given for its position, and is missing only if there was none. So if all the copies fit the width, so do the gathered remainders and the parts that they split into.
- Parts of the right scheme are refused just when their copies disagree in more positions than may be wrong.
- Gathered bounds are the smallest that cover every part's, or the protected range if there are no parts.
- Unless all its parts are missing, a number that's split and gathered is equal to the original, except that it forgets any dispute.
- Encoding, `from_remainders` and arithmetic never give a number a dispute.

**Decoding**
- Within the promise, `decode` returns the exact integer, and names just the missing and the wrong parts.
- That holds for gathered parts too, in any order and with repeats. A position is missing if it had no copy, and wrong if any of its copies is. Only one part's bounds need be true.
- Within the promise, a gathered number's remainders and bounds can be stored and read back, and still give the exact integer.
- Whatever the damage, a number that `decode` returns is within the bounds. The parts that it names are just those that are missing or that disagree with *that* number, and they're no more than promised. This is checked on every call. For gathered parts, every copy counts.
- Whatever the damage, it guesses the number at most once, and once more for each wrong part that was promised. Guessing is the slow step.

**Writing and reading shares**
- Writing is refused exactly when a number is of another scheme, or a position is missing from only some of the numbers.
- A share's bytes depend only on the scheme, the position, the reduced remainders and the smallest bounds that cover every number's. A worker writes the same bytes from its parts.
- A share that was written isn't spoiled on its own, and holds each number's remainder, reduced.
- Any one changed byte of a heading spoils its share. A flipped bit after the heading changes one remainder at most.
- Reading succeeds exactly when there's a slot for each position, no more are empty than may be missing, and no more are spoiled than may be wrong. A tied vote on the count and bounds is never read.
- Each number that's read gets the list's bounds, and what each share holds for it, or a disputed 0 for a spoiled share.
- A worker gets the remainders that its share holds, and is refused exactly when that share is spoiled on its own.
- Whatever the bad bytes are, each number that's within the promise decodes to its exact integer, with just its faults named. Here every spoiled share counts as wrong.
- A forged count can't make reading or repair take on more numbers than the largest share has bits.

**Repair**

Here a list is within the promise if its bounds are true, its lost slots are no more than both allowances together, and no number has more wrong parts than they leave, outvoted shares included. That covers every list whose numbers are all within the promise as they're read, with or without emptying the lost slots.
- Within the promise, repair gives byte for byte the shares that the undamaged list is written as.
- It lists just the positions whose slots don't hold their fresh share: the lost ones and then the others, each group in rising order.
- If a part may be missing, you can stop anywhere in that rewriting, even with the current share cut short, and repair still gives the same shares.
- Emptying lost slots never changes its shares, its positions to rewrite, or its failure.
- It's unchecked just when the lost slots are as many as the spares.
- Whatever the damage, it only gives the shares of a list that could have come to your slots within the promise. Decoding checks this on every call.
- Given a slot for each position, it fails with `:too_many_missing` exactly when lost slots are more than both allowances. Otherwise it fails with `:too_many_wrong` exactly when every count and bounds would leave more shares outvoted than may still be wrong.

Each of those calls always ends, and doesn't panic, given enough memory and stack. No proof says how long one takes. The proofs rely on the claims of Stet's standard library and of its `big` and `cursor` libraries.

## What's only tested
- That the rule for picking moduli is still the one that stored parts were made with. tests/stored.tests pins a whole list for each width from 7 to 62 bits, and reads stored parts of 16 and 32 bits.
- Which `Refusal` the other calls fail with and what it holds, and the words of each failure.
- That garbage is refused quickly when there are many spares for missing parts (test/garbage.stet).
- That parts of up to 20 bits are quick to be refused as too narrow (test/narrow_parts.stet).
- That shares have the bytes that FORMAT.md gives. src/layout.tests pins its example.
- That a share of another position, range or set of moduli is spoiled. The last two rest on SHA-256.
- Which number an `Undecodable` names, and the `damage` that it gives.
- That a lone wrong remainder never gets into a checked repair's shares, even if the lost slots leave no allowance for it.
- Which positions repair names as foreign.
- That the five calls for shares in remainders.stet hand their arguments to the proved code in src/, and return its answer. Each is one line.
- The time and memory that reading and repair take, for 100,000 numbers and for forged counts (test/long_list.stet).

## What's checked at run time
- A width below 1, or a count of faults that's negative or above 2^56, doesn't fit its type. That's a panic in the caller, and not a `Refusal`.
