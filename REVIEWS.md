# Reviews

## 2027-01-08, at 0bedee1
**No bug found.**

### What was tried
- A separate program that adds the package as README.md says, against an independent model that decodes by trying sets of parts and lays out shares by FORMAT.md. About 300,000 calls agreed in every value, byte, position and failure. They covered making schemes, encoding, arithmetic (whole and by part), gathering, decoding, writing, reading, repair and a worker's calls.
- Those had widths of 1 to 64 and 200 bits, up to 3 missing and 2 wrong parts, ranges of one number, far from 0 or just at the moduli's capacity, values at the bounds' ends, impossible remainders, repeated parts and empty lists. Damage went up to the promise and past it. Shares were lost, wiped, cut short, padded, doubled, misplaced, stale, flipped, or forged with a good check.
- The ticket's cases 1 to 7, and a list like that of case 8. All gave the ticket's answers.
- Large inputs. With all the promised faults in every number, repair took 3 seconds for a million numbers of 6 parts, and 1.5 for 100,000 of 21. Making a scheme for a million bits, and encoding and decoding one number, took 14 seconds.

### Gaps that could hurt, for the owner to decide
Each follows from what README.md or NOTES.md says, so none is counted as a bug. The worst is first. Unless it says otherwise, the scheme is -1,000,000 to 1,000,000 in 8-bit parts with 1 missing and 1 wrong, and the list is 1000, 0 and -7.

1. **With no spare left, repair can invent a number without warning.** Take 1 missing and none wrong, with the whole range as bounds. Overwrite the list with 1009, 0 and -7, and stop partway: share 0 is new, share 1 is new but lacks its last byte, and shares 2 and 3 are old. Reading refuses that. Repair succeeds and lists [1], and the first number then reads as 849,640 with no fault named. Repair accepted 13% of 5,000 random one-number lists torn that way. A heading that named its list would show the mixture. Should it?
2. **Past the promise, repair can have a good share overwritten.** With the whole range as bounds, wipe share 0, and flip the first remainder's bit worth 128 in share 1 and its bit worth 16 in share 3. Decoding what's read refuses that number. Repair makes it 257,020 and lists [0, 5], though share 5 was intact. That happened for 8 of the 3,840 ways to wipe one share and flip one of that number's bits in each of two others. Likewise, if five shares' remainders are zeroed under good headings, repair gives a list of zeros, and lists only the intact share. Should a share's check cover its remainders?
3. **A list with enough intact shares can be refused** (question 2 in NOTES.md). Two wiped shares, or two in each other's slots, fail repair as too many missing, though four are intact and three would do. The two wiped ones are mended if one slot is emptied, or under a scheme of 3 missing. Under none missing and 1 wrong it's the other way round: an empty slot is refused, but a slot of no bytes is mended. Should repair trade spares?
4. **Writing back a list that was read hides a wiped disk from repair.** Wipe share 4, read the list, write it again, and flip the first remainder's lowest bit in share 0. Repair fails at place 0. Without the writing, this is the ticket's case 1, and is mended. Should writing leave a spoiled position's slot empty?
5. **Arithmetic can turn a number that's refused into one that looks sound.** Six remainders of -1, with bounds -10 to 5000, fail as too many wrong. Add 1000, and the sum decodes as 999 with no fault named. Should an impossible remainder stay wrong?
6. **Bounds are believed.** Gather 1000 with bounds 0 to 5000, where one part says 0 to 1,000,000: adding 1 is refused, and no part is named. Read 5000 back with bounds 0 to 10 and square it: the overflow is let through, and decoding calls it too many wrong. Should gathering vote on bounds, as reading does?
7. **Huge counts of faults are slow.** Decoding with 800 wrong parts of 64 bits took 30 seconds. A scheme of 18 bits with 30,000 missing took 30 seconds to be refused, and one of 20 bits with 100,000 was stopped after 150. Should there be a cap?
