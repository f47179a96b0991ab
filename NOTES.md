# Notes

## Open questions
- **Should decoding try harder than it promised?** Spares that were meant for missing parts could correct more wrong ones, and the other way round. That would also turn more heavy damage into a wrong answer, so decoding refuses anything past either count.
- **Where does "how large they could be" start from?** The caller gives bounds with each number. The value itself would make the parts pointless, and the whole protected range would refuse the first sum. The spares don't protect the bounds, or a part's position.

## Rules that always hold
1. With no more missing or wrong parts than I was promised, I get my exact integer back.
2. The parts that are named as wrong are all the wrong ones, and no others.
3. Adding or multiplying encoded numbers, together or a part at a time, encodes the true sum or product. Damage to one part never spreads to another.
4. An operation whose result could leave the protected range is refused, so overflow is never mistaken for damage. One whose result couldn't is never refused for its size.
5. The moduli have no common factors, and each remainder fits the width that I asked for.
6. Decoding never gives me a number that would take more damage than promised to explain.
