# Notes

## Open questions
None.

## Rules that always hold
1. With no more missing or wrong parts than I was promised, I get my exact integer back.
2. The parts that are named as wrong are all the wrong ones, and no others. For gathered parts, those are the positions that had a wrong copy. For numbers read from shares, a spoiled share's position is one of them.
3. Adding or multiplying encoded numbers, together or a part at a time, encodes the true sum or product. Damage to one part never spreads to another.
4. If the bounds that I gave are true, an operation whose result could leave the protected range is refused, so overflow is never mistaken for damage. One whose result couldn't is never refused for its size.
5. The moduli have no common factors, and each remainder that encoding or arithmetic gives fits the width that I asked for.
6. Decoding never gives me a number that would take more damage than promised to explain.
7. Every remainder of a gathered number is one that I gave for that position. So if all that I gave fit the width, all that I get back do.
8. Within the promise, storing a gathered number's remainders and reading them back still gives my exact integer.
9. While each number's faults are within the promise, reading shares gives me every exact integer back, with just its faults named, whatever the bad bytes are.
10. Within that promise, where a spoiled share is a wrong part, repair gives byte for byte the shares that the undamaged list is written as. So it does within its own wider promise: lost slots use the allowance for missing parts and then the one for wrong parts, and no number has more wrong parts than that leaves, outvoted shares included. A slot is lost if it's empty, or holds a share that's spoiled on its own.
11. No bytes make reading or repair crash, hang, or take memory out of proportion to their size.
12. The heading's check catches any one changed byte. After the heading, a flipped bit harms one part of one number at most.
13. The same list always gives the same bytes.
14. Emptying a lost slot never changes repair's shares, its positions to rewrite, or its failure.
15. Repair lists just the positions whose slots don't hold their fresh share: the lost ones first and then the others, each group in rising order.
16. A repair is unchecked just when the lost slots are as many as the scheme's spares. If my only other damage is one wrong remainder, it never gets into a checked repair's shares.
17. If a part may be missing, I can stop anywhere in the listed rewriting, even with the current share cut short, and repair still gives the same shares.
18. A repair names as foreign, in rising order, just the slots of at least 36 bytes that start with `RRS` and whose version or fingerprint isn't this scheme's. They're still lost, and still listed to rewrite.

## Other rules
- The choice of moduli never changes, since stored parts depend on it. They're taken from the largest that fits downward, and from prime powers alone if that runs out. They're listed in rising order.
- The moduli depend only on the range's size, the width and the number of spares. So parts can be read under another scheme that divides the same spares differently between missing and wrong ones.
- At widths of up to 20 bits, a scheme whose parts are too narrow is refused in a few seconds at most. There's no cap on the range or the faults.
- A modulus is an Int, so a width above 63 bits gets the moduli of 63.
- A remainder that's negative, or isn't below its modulus, is a wrong part and not a refusal.
- A part that's missing from either operand is missing from the result, even in a product with 0.
- Operands' bounds are taken as unrelated, so `x.sub(x)` doesn't have the bounds 0 to 0.
- Two numbers are equal only if the same positions are disputed, since a dispute can change what decoding gives.
- If copies disagree in more positions than may be wrong, gathering refuses with the lowest of those positions.
- The layout of a share never changes without a new version byte, since stored shares depend on it.
- A heading makes no sense if its bounds are out of order or leave the protected range, or if it's for an empty list and its bounds aren't the protected range.
- The bits that fill out a share's last byte are written as zeros, and ignored when it's read. Repair lists a share in which one is set.
- Reading gives an impossible remainder as it was stored, so decoding names it as wrong. Only writing reduces one.
- Writing doesn't decode, so it takes numbers with more missing or wrong parts than promised.
- Writing refuses another scheme before anything else that's wrong with the list. If several positions are missing from only some numbers, it names the lowest.
- A worker's position that the scheme doesn't have is refused as no such part, whatever the bytes or parts.
