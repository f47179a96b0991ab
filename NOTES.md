# Notes

## Open questions
None.

## Rules that always hold
README.md defines the terms.

1. With no more missing or wrong parts than I was promised, I get my exact integer back. That holds for gathered parts, for a gathered number's remainders that I store and read back, and for each number that I read from shares, whatever the bad bytes are.
2. Within that promise, the parts that are named as missing or wrong are all that are, and no others. A position is wrong if any of its gathered copies is, or if its share is spoiled.
3. Decoding never gives me a number that would take more damage than promised to explain.
4. Adding or multiplying encoded numbers, together or a part at a time, encodes the true sum or product. Damage to one part never spreads to another.
5. If the bounds that I gave are true, an operation whose result could leave the protected range is refused, so overflow is never mistaken for damage. One whose result couldn't is never refused for its size.
6. The moduli have no common factors, and each remainder that encoding or arithmetic gives fits the width that I asked for. Each gathered remainder is one that I gave for its position, so it fits if mine all do.
7. What I've stored stays readable. The choice of moduli never changes, the same list always gives the same bytes, and a share's layout never changes without a new version byte.
8. No bytes make reading or repair crash, hang, or take memory out of proportion to their size.
9. The heading's check catches any one changed byte. After the heading, a flipped bit harms one part of one number at most.
10. Within its own promise, which covers reading's, repair gives byte for byte the shares that the undamaged list is written as. There, lost slots use the allowance for missing parts and then the one for wrong parts, and no number has more wrong parts than that leaves, outvoted shares included.
11. Emptying a lost slot never changes repair's shares, its positions to rewrite, or its failure.
12. Repair lists just the positions whose slots don't hold their fresh share: the lost ones first and then the others, each group in rising order. If a part may be missing, I can stop anywhere in that rewriting, even with the current share cut short, and repair still gives the same shares.
13. A repair is unchecked just when the lost slots are as many as the scheme's spares. If my only other damage is one wrong remainder, it never gets into a checked repair's shares.
14. A repair names as foreign, in rising order, just the slots of at least 36 bytes that start with `RRS` and whose version or fingerprint isn't this scheme's.

## Other rules
- The moduli are taken from the largest that fits downward, and from prime powers alone if that runs out. They're listed in rising order.
- A modulus is an Int, so a width above 63 bits gets the moduli of 63.
- An impossible remainder is a wrong part and not a refusal. Reading gives it as it was stored, so decoding names it.
- Operands' bounds are taken as unrelated, so `x.sub(x)` doesn't have the bounds 0 to 0.
- Two numbers are equal only if the same positions are disputed, since a dispute can change what decoding gives.
- When gathering is refused for too many disputed positions, it names the lowest.
- A heading makes no sense if its bounds are out of order or leave the protected range, or if it's for an empty list and its bounds aren't the protected range.
- The bits that fill out a share's last byte are written as zeros, and ignored when it's read. Repair lists a share in which one is set.
- Writing doesn't decode, so it takes numbers with more missing or wrong parts than promised.
- Writing refuses another scheme before anything else that's wrong with the list. If several positions are missing from only some numbers, it names the lowest.
- A worker's position that the scheme doesn't have is refused as no such part, whatever the bytes or parts.
