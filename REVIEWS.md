# Reviews

## 2027-01-08, at 0bedee1
**No bug found.**

### What was tried
- A separate program that adds the package as README.md says, against an independent model that decodes by trying sets of parts and lays out shares by FORMAT.md. About 300,000 calls agreed in every value, byte, position and failure. They covered making schemes, encoding, arithmetic (whole and by part), gathering, decoding, writing, reading, repair and a worker's calls.
- Those had widths of 1 to 64 and 200 bits, up to 3 missing and 2 wrong parts, ranges of one number, far from 0 or just at the moduli's capacity, values at the bounds' ends, impossible remainders, repeated parts and empty lists. Damage went up to the promise and past it. Shares were lost, wiped, cut short, padded, doubled, misplaced, stale, flipped, or forged with a good check.
- The ticket's cases 1 to 7, and a list like that of case 8. All gave the ticket's answers.
- Large inputs. With all the promised faults in every number, repair took 3 seconds for a million numbers of 6 parts, and 1.5 for 100,000 of 21. Making a scheme for a million bits, and encoding and decoding one number, took 14 seconds.

### Gaps that could hurt, for the owner to decide
Each follows from what README.md or NOTES.md says, so none is counted as a bug. The worst is first. Unless it says otherwise, the scheme is -1,000,000 to 1,000,000 in 8-bit parts with 1 missing and 1 wrong, and the list is 1000, 0 and -7.

1. **With no spare left, repair can invent a number without warning.** Take 1 missing and none wrong, with the whole range as bounds. Overwrite the list with 1009, 0 and -7, and stop partway: share 0 is new, share 1 is new but lacks its last byte, and shares 2 and 3 are old. Reading refuses that. Repair succeeds and lists [1], and the first number then reads as 849,640 with no fault named. Repair accepted 13% of 5,000 random one-number lists torn that way. A heading that named its list would show the mixture. Should it?
2. **Past the promise, repair can have a good share overwritten.** With the whole range as bounds, wipe share 0, and flip the first remainder's bit worth 128 in share 1 and its bit worth 16 in share 3. Decoding what's read refuses that number. Repair makes it 257,020 and lists [0, 5], though share 5 was intact. That happened for 8 of the 3,840 ways to wipe one share and flip one of that number's bits in each of two others. Likewise, if five shares' remainders are zeroed under good headings, repair gives a list of zeros, and lists only the intact share. Should a share's check cover its remainders?
3. **A list with enough intact shares can be refused** (question 2 in NOTES.md). Two wiped shares, or two in each other's slots, fail repair as too many missing, though four are intact and three would do. The two wiped ones are mended if one slot is emptied, or under a scheme of 3 missing. Under none missing and 1 wrong it's the other way round: an empty slot is refused, but a slot of no bytes is mended. Should repair trade spares?
4. **Writing back a list that was read hides a wiped disk from repair.** Wipe share 4, read the list, write it again, and flip the first remainder's lowest bit in share 0. Repair fails at place 0. Without the writing, this is the ticket's case 1, and is mended. Should writing leave a spoiled position's slot empty?
5. **Arithmetic can turn a number that's refused into one that looks sound.** Six remainders of -1, with bounds -10 to 5000, fail as too many wrong. Add 1000, and the sum decodes as 999 with no fault named. Should an impossible remainder stay wrong?
6. **Bounds are believed.** Gather 1000 with bounds 0 to 5000, where one part says 0 to 1,000,000: adding 1 is refused, and no part is named. Read 5000 back with bounds 0 to 10 and square it: the overflow is let through, and decoding calls it too many wrong. Should gathering vote on bounds, as reading does?
7. **Huge counts of faults are slow.** Decoding with 800 wrong parts of 64 bits took 30 seconds. A scheme of 18 bits with 30,000 missing took 30 seconds to be refused, and one of 20 bits with 100,000 was stopped after 150. Should there be a cap?

## 2027-01-08, at 3823cb3
**No bug found.** The code is the same as in the review above, so this one tried what that left out.

### What was tried
- Many faults, in an optimized, a development and a JavaScript build of a separate caller. That was about 5,400 schemes, with up to 200 parts, 44 wrong and 12,000 bits. They had ranges far from 0 or at the moduli's capacity, values at the edges of 64-bit words, and wrong parts that all came from one rival number. With all the promised faults, every number came back, and repair gave the bytes of FORMAT.md.
- Tiny schemes of 1 to 4 bits, with every value, every placing of the promised faults and every wrong remainder below its modulus. All 229,288 decoded rightly.
- 1,500 jobs in which workers read, worked on and wrote their own shares four times over, while some were lost, flipped bits or skipped steps. Reading, gathering and repair all gave the true results.
- Stopping partway through a repair's rewriting, an overwrite or a move to another scheme, and repairing twice. See the gaps below.
- Misuse from another package. The compiler refused each attempt to forge or edit a range, scheme, part or number. 64 tasks that shared a scheme got the right answers. `stet release` passes, and the demo gives the right total.
- Repair's time, as the range's size and place, the width, the spares and the place of the damage changed. None took over 2 seconds, for lists of 200 to 20,000 numbers. The place matters most with many wrong parts: 20 at the front took ten times as long as 20 at the back.

### More gaps that could hurt, for the owner to decide
None breaks a promise, so none is counted as a bug. The worst is first. Unless it says otherwise, the scheme is -1,000,000 to 1,000,000 in 8-bit parts with 1 missing and 1 wrong, and the list is 1000, 0 and -7, with the whole range as bounds.

1. **Rewriting in the order that repair lists can lose a number, if it stops partway.** Empty slot 5, and flip the lowest bit of the first number's remainder in share 0, and of the second's in share 2. Repair lists [0, 2, 5]. Start with slot 0, as the loop in README.md does, and stop when it holds no bytes. Now repair fails at place 1, and that number doesn't decode when it's read. Had slot 5 been written first, repair would mend the rest. Of 600 random lists with a lost or wiped share and a flip in each number, 426 had such a moment in the listed order, and none with that share first. Should README.md say to replace each share atomically, or to write the lost and spoiled ones first?
2. **Overwriting a list in place can lose both the old and the new, even if each share is replaced whole.** Overwrite it with 2000, 5 and -9. After 2, 3 or 4 of the six shares, no number decodes and repair fails. It's enough that only the bounds change: take -10 to 5000, and replace two shares with the same values' under -10 to 6000. Reading and repair fail as too many wrong, though every remainder is right, and gathering the parts from `read_share` gives all three numbers. Should README.md say to keep the old shares until all the new ones are stored?
3. **Repair lists an intact share of another scheme or version to be overwritten, just as it does a wiped one.** Take 3 missing and none wrong. Put 1, 2 and 3 in slots 0 to 2 under the range -1,000,000 to 2,000,000, as in a move that's half done. Those three shares are enough to repair the new list. Repair under the old scheme succeeds and lists [0, 1, 2], so following it destroys that list. Three shares with version 2 and a good check are listed too. The ticket asks for this. Should repair also say which of the listed shares have a good check?
4. **With none wrong allowed, less damage can be worse than more.** Under 3 missing, a share 4 that's wholly zeroed is mended. If just its remainders are zeroed, or one bit of them is flipped, repair fails at place 0 and names no share, though five are intact. Repairing the flipped one under 1 missing and 1 wrong mends it, since the shares are the same. Should README.md give that way out?
5. **Storing a list can get arithmetic refused that was allowed before.** In the ticket's list, -7 has the bounds -10 to 10, and squares to 49. Once it's written and read, it has the list's bounds, and squaring it is refused, as -50,000 to 25,000,000 could overflow. Should README.md advise a list for each kind of number?
